// Which ads the command takes for one vacancy, by their wording.
import server/scenarios { Peers }
import ../ads { Ad, Place }
import ../banksia {
  about, cook, driver, first_closing, first_pitch, help, nurse, second_closing, second_pitch,
  theatre,
}
import ./fake_services { Services, on_partner }
import ./postings { cooks_ad, drivers_ad, early, late, posted_on }
import ./runs { expect_report }

with scenarios
with Peers = Services {}

// ## Telling reposts from stock

test "a repost with a new closing line continues its vacancy" {
  ads = [
    early("a", "Registered Nurse", [about, nurse, first_closing]),
    late("b", "Registered Nurse", [about, nurse, second_closing]),
    cooks_ad(),
  ]
  expect_report(ads, ["ab", "x"], new: [2, 0, 0, 0], continuing: [0, 2, 0, 1])
}

test "a repost continues its vacancy though the duties take only seven words" {
  ads = [
    early("a", "Care Worker", [about, help, first_closing]),
    late("b", "Care Worker", [about, help, second_closing]),
    cooks_ad(),
  ]
  expect_report(ads, ["ab", "x"], new: [2, 0, 0, 0], continuing: [0, 2, 0, 1])
}

test "a repost with a new closing line continues its vacancy though its duties look like a contact" {
  duties = "Answer phone enquiries from NDIS participants."
  ads = [
    early("a", "Receptionist", [about, duties, first_closing]),
    late("b", "Receptionist", [about, duties, second_closing]),
    cooks_ad(),
    drivers_ad(),
  ]
  expect_report(ads, ["ab", "x", "z"], new: [3, 0, 0, 0], continuing: [0, 3, 0, 1])
}

test "a repost that sends enquiries to someone else is wholly similar" {
  ads = [
    early("a", "Registered Nurse", [about, nurse, "Enquiries to Priya Nair."]),
    late("b", "Registered Nurse", [about, nurse, "Enquiries to Tom Walsh."]),
    cooks_ad(),
  ]
  expect_report(ads, ["ab", "x"], [2, 0, 0, 0], [0, 2, 0, 1], options: "--similarity 100")
}

test "duties that have a five-digit number aren't taken for a contact" {
  ads = [
    early("a", "Storeperson", [
      "Start Monday.",
      "Pick and pack orders for 65000 online customers.",
    ]),
    late("b", "Storeperson", [
      "Start Monday.",
      "Drive a forklift around our 12000 pallet freezer.",
    ]),
  ]
  expect_report(ads, ["a", "b"], new: [1, 0, 0, 1], continuing: [0, 1, 0, 0])
}

test "one closing date doesn't join two ads that have nothing else but stock" {
  closing = "Applications close Sunday 15 November at midnight."
  ads = [
    early("a", "Night Cleaner", [about, closing]),
    early("b", "Night Cleaner Supervisor", [about, closing]),
    cooks_ad(),
    drivers_ad(),
  ]
  expect_report(ads, ["a", "b", "x", "z"], new: [4, 0, 0, 0], continuing: [0, 4, 0, 0])
}

test "two jobs with one title and one closing line are two vacancies" {
  ads = [
    early("a", "Registered Nurse", [about, nurse, first_closing]),
    late("b", "Registered Nurse", [about, theatre, first_closing]),
    cooks_ad(),
  ]
  expect_report(ads, ["a", "b", "x"], new: [2, 0, 0, 1], continuing: [0, 2, 0, 0])
}

test "two jobs with one title are two vacancies, with no other ad to show the stock" {
  ads = [
    early("a", "Registered Nurse", [about, nurse]),
    late("b", "Registered Nurse", [about, theatre]),
  ]
  expect_report(ads, ["a", "b"], new: [1, 0, 0, 1], continuing: [0, 1, 0, 0])
}

test "an ad's wording under another title elsewhere doesn't split its reposts" {
  (nights, text) = late("c", "RN - Night Shift", [about, nurse])
  ads = [
    early("a", "Registered Nurse", [about, nurse]),
    late("b", "Registered Nurse", [about, nurse]),
    (Ad { ..nights, place: Place { state: "NSW", region: "Dubbo" } }, text),
    cooks_ad(),
  ]
  expect_report(ads, ["ab", "c", "x"], new: [2, 0, 0, 1], continuing: [0, 2, 0, 1])
}

test "a repost under another title, with the same teaser, continues its vacancy" {
  teaser = "Lead the night shift in our dementia wing."
  posts = [
    early("a", "Registered Nurse", [about, nurse]),
    late("b", "RN - Night Shift", [about, nurse]),
  ]
  ads = posts.map(((ad, text)) => (Ad { ..ad, teaser }, text)) + [cooks_ad()]
  expect_report(ads, ["ab", "x"], new: [2, 0, 0, 0], continuing: [0, 2, 0, 1])
}

test "stock doesn't join two jobs of an employer whose titles all share a word" {
  ads = [
    early("a", "Care Worker", [about, help]),
    late("b", "Care Worker Driver", [about, driver]),
    early("c", "Care Home Cook", [about, cook]),
  ]
  expect_report(ads, ["a", "b", "c"], new: [2, 0, 0, 1], continuing: [0, 2, 0, 0])
}

test "an employer's stock doesn't join two agencies' ads that quote it" {
  ads = [
    early("a", "Registered Nurse", [about, nurse], "Hunt"),
    late("b", "Registered Nurse", [about, theatre], "Medistaff"),
    cooks_ad(),
    late("y", "Cook", [about, cook]),
    early("z", "Driver", [about, driver]),
  ]
  expect_report(ads, ["a", "b", "xy", "z"], new: [3, 0, 0, 1], continuing: [0, 3, 0, 1])
}

test "a heading doesn't join two ads because the employer's other ads run it into their stock" {
  ads = [
    early("a", "Night Cleaner", ["About us", about]),
    late("b", "Night Cleaner Supervisor", ["About us", about]),
    early("x", "Cook", ["About us {about}", cook]),
    early("z", "Driver", ["About us {about}", driver]),
  ]
  expect_report(ads, ["a", "b", "x", "z"], new: [3, 0, 0, 1], continuing: [0, 3, 0, 0])
}

fn in_one_paragraph(ads: [(Ad, Text)]) -> List<(Ad, Text)> {
  ads.map(((ad, text)) => (ad, text.replace("\n", " ")))
}

test "one contact doesn't join two jobs that are each written as one paragraph" {
  contact = "For a confidential discussion about this role, please call Priya on (02) 9555 0101."
  ads = in_one_paragraph([
    early("a", "Registered Nurse", [about, nurse, contact]),
    late("b", "Registered Nurse", [about, theatre, contact]),
    cooks_ad(),
  ])
  expect_report(ads, ["a", "b", "x"], new: [2, 0, 0, 1], continuing: [0, 2, 0, 0])
}

test "an edited repost or a copy continues its vacancy though it's written as one paragraph" {
  second = each(
    late("b", "Registered Nurse", [about, nurse.replace("forty", "fifty")]),
    late("b", "Senior Registered Nurse", [about, nurse]),
    late("b", "Registered Nurse", [about, nurse], "Hunt"),
  )
  ads = [early("a", "Registered Nurse", [about, nurse]), cooks_ad()] + in_one_paragraph([second])
  expect_report(ads, ["ab", "x"], new: [2, 0, 0, 0], continuing: [0, 2, 0, 1])
}

// ## Plain reposts

// The agency's two ads make the nurse's duties look like its stock.
fn nurses_ads_with(repost: (Ad, Text)) -> List<(Ad, Text)> {
  [
    early("a", "Registered Nurse", [about, nurse, first_closing]),
    repost,
    early("c", "Registered Nurse", [first_pitch, nurse], "Hunt"),
    late("d", "Registered Nurse", [second_pitch, nurse], "Hunt"),
    cooks_ad(),
  ]
}

test "an agency's ads don't split an employer's plain repost" {
  ads = nurses_ads_with(late("b", "Registered Nurse", [about, nurse, second_closing]))
  expect_report(ads, ["ab", "c", "d", "x"], new: [3, 0, 0, 1], continuing: [0, 3, 0, 1])
}

test "a plain repost may change a reference or a date that has a full stop or a line break in it" {
  (old_line, new_line) = each(
    ("Ref. 48211", "Ref. 49027"),
    ("Closing date:\n15 November 2026", "Closing date:\n4 December 2026"),
  )
  ads = [
    early("a", "Registered Nurse", [about, nurse, old_line]),
    late("b", "Registered Nurse", [about, nurse, new_line]),
    early("c", "Registered Nurse", [first_pitch, nurse], "Hunt"),
    late("d", "Registered Nurse", [second_pitch, nurse], "Hunt"),
    cooks_ad(),
  ]
  expect_report(ads, ["ab", "c", "d", "x"], new: [3, 0, 0, 1], continuing: [0, 3, 0, 1])
}

test "a closing date that's on the line after its label doesn't join two brief jobs" {
  closing = "Applications close:\nSunday 15 November 2026 at midnight Sydney time"
  ads = [
    early("a", "Care Worker", [about, "Mop the floors.", closing]),
    late("b", "Care Worker Driver", [about, "Drive the bus.", closing]),
    cooks_ad(),
    drivers_ad(),
  ]
  expect_report(ads, ["a", "b", "x", "z"], new: [3, 0, 0, 1], continuing: [0, 3, 0, 0])
}

test "a plain repost is wholly similar, on either service and however its names are written" {
  (ad, text) =
    late("b", "Urgent: registered nurse", [about, nurse, second_closing], "BANKSIA CARE Pty Ltd")
  expect_report(
    nurses_ads_with((on_partner(ad), text)),
    ["ab", "c", "d", "x"],
    new: [3, 0, 0, 1],
    continuing: [0, 3, 0, 1],
    options: "--similarity 100",
  )
}

test "a plain repost that's written as one paragraph continues its vacancy" {
  posts = [early("a", "Cook", [about, cook]), late("b", "Cook", [about, cook]), drivers_ad()]
  expect_report(in_one_paragraph(posts), ["ab", "z"], new: [2, 0, 0, 0], continuing: [0, 2, 0, 1])
}

test "an ad with other duties isn't a plain repost" {
  ads = nurses_ads_with(late("b", "Registered Nurse", [about, theatre, second_closing]))
  expect_report(ads, ["a", "b", "c", "d", "x"], new: [3, 0, 0, 2], continuing: [0, 3, 0, 0])
}

test "a plain repost that's past the gap is a new vacancy" {
  expect_report(
    nurses_ads_with(late("b", "Registered Nurse", [about, nurse, second_closing])),
    ["a", "b", "c", "d", "x"],
    new: [3, 0, 0, 2],
    continuing: [0, 3, 0, 0],
    options: "--gap 7",
  )
}

test "a plain repost that's nothing but its advertiser's own stock is a new vacancy" {
  ads = [early("a", "Cleaner", [about]), late("b", "Cleaner", [about]), cooks_ad(), drivers_ad()]
  expect_report(ads, ["a", "b", "x", "z"], new: [3, 0, 0, 1], continuing: [0, 3, 0, 0])
}

// Two ads that only quote the employer's stock, of which Hunt placed the first.
fn cleaners_ads(second_advertiser: Str) -> List<(Ad, Text)> {
  [
    early("a", "Cleaner", [about], "Hunt"),
    late("b", "Cleaner", [about], second_advertiser),
    cooks_ad(),
    late("y", "Cook", [about, cook]),
    drivers_ad(),
  ]
}

test "another advertiser's copy isn't a plain repost" {
  ads = cleaners_ads("Medistaff")
  expect_report(ads, ["a", "b", "xy", "z"], new: [3, 0, 0, 1], continuing: [0, 3, 0, 1])
}

test "a plain repost continues its vacancy though it's all another advertiser's stock" {
  ads = cleaners_ads("Hunt")
  expect_report(ads, ["ab", "xy", "z"], new: [3, 0, 0, 0], continuing: [0, 3, 0, 2])
}

// ## Duties and contacts

test "two jobs that are close to different places are two vacancies" {
  ads = [early("a", "Cleaner", [banksia.offices]), late("b", "Cleaner", [banksia.wards])]
  expect_report(ads, ["a", "b"], new: [1, 0, 0, 1], continuing: [0, 1, 0, 0])
}

test "an agency's copy of a job that's close to somewhere is in its vacancy" {
  ads = [
    early("a", "Cleaner", [banksia.offices]),
    posted_on(2, "p", "Cleaner", [banksia.offices], "Hunt Recruitment"),
  ]
  expect_report(ads, ["ap"], new: [1, 0, 0, 0], continuing: [0, 1, 1, 0])
}

test "an agency's copy of a receptionist's duties is in their vacancy" {
  hunt = """
    Hunt Recruitment places health professionals with leading employers in every state and territory.
    Send your resume today or call one of our consultants for a confidential chat about your next move.
    """
  ads = [
    early("a", "Receptionist", [about, banksia.desk]),
    late("b", "Receptionist", [about, banksia.desk]),
    posted_on(2, "p", "Receptionist", [banksia.desk, hunt], "Hunt Recruitment"),
    cooks_ad(),
  ]
  expect_report(ads, ["abp", "x"], new: [2, 0, 0, 0], continuing: [0, 2, 1, 1])
}

test "one contact doesn't join two titles that have nothing else but stock" {
  ads = [
    early("a", "Night Cleaner", [about, banksia.contact]),
    late("b", "Night Cleaner Supervisor", [about, banksia.contact]),
    cooks_ad(),
    drivers_ad(),
  ]
  expect_report(ads, ["a", "b", "x", "z"], new: [3, 0, 0, 1], continuing: [0, 3, 0, 0])
}

test "a repost continues its vacancy though its only sentence has a phone number" {
  text = "Cleaner wanted for night shifts at a busy hotel, call 02 9555 0101."
  ads = [early("a", "Cleaner", [text]), late("b", each("Cleaner", "Senior Cleaner"), [text])]
  expect_report(ads, ["ab"], new: [1, 0, 0, 0], continuing: [0, 1, 0, 1])
}

test "a repost with a new closing day and a new name to contact is wholly similar" {
  ads = [
    early("a", "Registered Nurse", [nurse, "Applications close Friday. Contact Mei Tanaka."]),
    late("b", "Registered Nurse", [nurse, "Applications close 4 December. Contact John Papas."]),
  ]
  expect_report(ads, ["ab"], [1, 0, 0, 0], [0, 1, 0, 1], options: "--similarity 100")
}
