// What the command reads and counts with --title.
import server/scenarios { Peers, run_command }
import ../ads { Ad }
import ../banksia { about, bus_runs, cook, driver, nurse, theatre }
import ../main { with_services }
import ../samples { baking, driving }
import ./fake_services { Services, on_partner }
import ./postings {
  Posts, carers_ads, cooks_ad, early, late, posted_on, services_of, with_withdrawn_samples,
}
import ./runs {
  PrintedAd, PrintedWeek, early_closing, expect_report, first_week, november, run_tool, with_store,
}

with scenarios
with Peers = Services {}

fn nurses_and_drivers() -> Services {
  Services {
    ads: [
      early("a", "Registered Nurse", [nurse]),
      late("b", "Registered Nurse", [nurse]),
      posted_on(0, "c", "Driver", [bus_runs], "Coastal Freight"),
      posted_on(14, "d", "Driver", [bus_runs], "Coastal Freight"),
    ],
  }
}

test "--title counts and lists only the ads that have its words" with Peers = nurses_and_drivers() {
  with_services(() => {
    nurses = run_tool("--title nurse").report()
    expect nurses.groups() == "ab" and nurses.new_counts() == [1, 0, 0, 0]
    expect nurses.continuing_counts() == [0, 1, 0, 1] and nurses.ad_counts() == [1, 1, 0, 1]

    drivers = run_tool("--title DRIVER").report()
    expect drivers.groups() == "cd" and drivers.new_counts() == [1, 0, 0, 0]
    expect drivers.continuing_counts() == [0, 1, 1, 1]
    expect run_tool().report().new_counts() == [2, 0, 0, 0]
  })
}

test "an agency's copy that has the words is in the same vacancy"
    with Peers = nurses_and_drivers() {
  (ad, text) = posted_on(2, "p", "Registered Nurse - Nights", [nurse], "Hunt Recruitment")
  Peers.ads.push((on_partner(ad), text))
  with_services(() => {
    report = run_tool("--title nurse").report()
    expect report.groups() == "abp" and report.new_counts() == [1, 0, 0, 0]
    expect report.continuing_counts() == [0, 1, 1, 1] and report.ad_counts() == [2, 2, 1, 1]
  })
}

test "--title takes whole words in any order, and only looks at titles" {
  titles = [
    ("e", "Nurse - Registered (Casual)"),
    ("f", "Enrolled NURSE"),
    ("g", "Nurse/Midwife"),
    ("h", "Nursery Hand"),
    ("i", "Nurses Wanted"),
  ]
  var ads = titles.map(((id, title)) => early(id, title, [nurse], "Employer {id}"))
  for edit post in ads { post.0.place.region = "Region {post.0.key.id}" }
  ads[3].0.teaser = "Help our nurse"
  with Peers = Services { ads } {
    with_services(() => {
      report = run_tool("--title nurse").report()
      expect report.groups() == "e f g" and report.new_counts() == [3, 0, 0, 0]
      words = each("registered nurse", "casual")
      expect run_tool("--title '{words}'").report().groups() == "e"
    })
  }
}

test "a trade mark, an accent or a special letter hides neither an ad nor its repost" {
  (first, second, options) = each(
    ("Scrum Master™", "Scrum Master", ""),
    ("Scrum Master™", "Scrum Master", "--title 'scrum master'"),
    ("Café Manager", "Cafe Manager", ""),
    ("Café Manager", "Cafe Manager", "--title cafe"),
    ("Café Manager", "Cafe Manager", "--title café"),
    ("Straße Guide", "Strasse Guide", "--title strasse"),
    ("Pædiatric Nurse", "Paediatric Nurse", "--title paediatric"),
  )
  ads = [early("a", first, [nurse]), late("b", second, [nurse])]
  expect_report(ads, ["ab"], [1, 0, 0, 0], [0, 1, 0, 1], options)
  with Peers = Services { ads } {
    with_services(() => {
      expect run_command("{november} {options}").stdout.contains(first)
    })
  }
}

test "in other scripts, --title takes a word's marks as part of it" {
  ads = [early("a", "माली", [nurse]), late("b", "मूल", [nurse])]
  expect_report(ads, ["a"], [1, 0, 0, 0], [0, 1, 0, 0], options: "--title माली")
}

test "if no ad has the words, the weeks are all zeros" with Peers = nurses_and_drivers() {
  with_services(() => {
    plumbers = run_tool("--title plumber")
    expect plumbers.asked == "" and plumbers.report().vacancies.is_empty()
    expect plumbers.report().weeks == List.filled(4, PrintedWeek { new: 0, continuing: 0, ads: 0 })
  })
}

test "a repost isn't new because its original lacks the words" with Peers = nurses_and_drivers() {
  Peers.ads[1].0.title = "Registered Nurse - Nights"
  with_services(() => {
    expect run_command("{november} --title nights").stdout == """
      Week of     New  Continuing  Ads
      2026-11-02    0           0    0
      2026-11-09    0           0    0
      2026-11-16    0           0    0
      2026-11-23    0           1    1

      Vacancy 1: continuing
        board/b  2026-11-23 to 2026-12-06  Banksia Care  Registered Nurse - Nights  Sydney NSW

      """
  })
}

test "--title limits reading ahead and delisted ads, but every listed ad is saved"
    with Peers = nurses_and_drivers() {
  [a, b, c, _] = copy Peers.ads else panic("there are four")
  with_services(() => {
    Peers.ads = [a, c]
    expect with_store("--read-ahead --title nurse", first_week).asked == "a"

    Peers.ads = [b]
    next = with_store("--title nurse")
    report = next.report()
    expect next.asked == "b" and report.groups() == "ab"
    expect report.delisted() == [PrintedAd { id: "a", closes: "2026-11-08", delisted: true }]
    expect report.new_counts() == [1, 0, 0, 0] and report.continuing_counts() == [0, 0, 0, 1]
    expect with_store().report().groups() == "ab c"
  })
}

test "other occupations' duplicates aren't asked for or warned of"
    with Peers = nurses_and_drivers() {
  with_services(() => {
    nurses = run_tool("--title nurse")
    expect nurses.asked == "ab" and nurses.report().unread_likely_duplicates == 0
    expect nurses.run.stderr == "vacancies: 4 listed, 2 to read in full\n"
  })
}

test "other occupations' duplicates use none of --max-details" with Peers = nurses_and_drivers() {
  with_services(() => {
    drivers = run_tool("--title driver --max-details 2")
    expect drivers.asked == "cd" and drivers == run_tool("--title DRIVER")

    unread = run_tool("--title driver --max-details 0").report()
    expect unread.groups() == "c d" and unread.new_counts() == [1, 0, 1, 0]
    expect unread.unread_likely_duplicates == 2
  })
}

test "odd ads in other occupations are still named" with Peers = nurses_and_drivers() {
  Peers.state_closing(Peers.ads[3].0, 2)
  with_services(() => {
    expect run_tool("--title nurse").run.stderr
      == "vacancies: 4 listed, 2 to read in full\nvacancies: board/d: {early_closing}\n"
  })
}

test "a likely duplicate without the words is only needed if it may be the original"
    with Peers = nurses_and_drivers() {
  Peers.ads[0].0.title = "Registered Nurse (Casual)"
  Peers.ads[1].0.title = "Registered Nurse (Permanent)"
  with_services(() => {
    original = run_tool("--title casual")
    expect original.asked == "" and original.report().unread_likely_duplicates == 0
    expect original.report().new_counts() == [1, 0, 0, 0]

    repost = run_tool("--title permanent")
    expect repost.asked == "ab" and repost.report().new_counts() == [0, 0, 0, 0]
    expect run_tool("--title permanent --max-details 0").report().unread_likely_duplicates == 2
  })
}

test "other occupations still show stock, or the report warns"
    with Peers = with_withdrawn_samples() {
  with_services(() => {
    carers = run_tool("--title 'care worker'")
    expect carers.asked == "abxyz" and carers.report().groups() == "a b"

    short = run_tool("--title 'care worker' --max-details 4").report()
    expect short.groups() == "ab" and short.ads_with_unchecked_stock == 2
  })
}

test "samples that match each other add no warning" {
  cooks = [cooks_ad(), late("y", "Cook", [about, cook])]
  with Peers = Services { ads: carers_ads() + cooks, withdrawn: ["a", "b"] } {
    with_services(() => {
      expect run_tool().report().ads_with_unchecked_stock == 2
      expect run_tool("--title care").report().ads_with_unchecked_stock == 0
    })
  }
}

// Each is only within the gap of the next, and the last is posted on 2 November.
fn chain_of_reposts(titles: [Str]) -> List<(Ad, Text)> {
  List.filled_by(titles.size, at => {
    posted_on(14 * (at + 1 - titles.size), "{at}", titles[at], [nurse])
  })
}

const since_august = "--from 2026-08-03 --to 2026-11-29 --gap 1"

test "reposts without the words still join those that have them" {
  with Peers = Services { ads: chain_of_reposts(["Casual RN", "RN", "RN", "RN", "Casual RN"]) } {
    with_services(() => {
      whole = run_tool("--title casual {each("", "--max-details 5")}", since_august)
      expect whole.asked == "01234" and whole.report().groups() == "04"
      expect whole.report().new_counts().sum() == 1 and whole.report().unread_likely_duplicates == 0

      short = run_tool("--title casual --max-details 3", since_august)
      expect short.asked == "234" and short.report().unread_likely_duplicates == 1
    })
  }
}

test "a copy of this week's repost isn't new, though only the copy has the words" {
  (ad, text) = posted_on(each(1, 6), "p", "Casual RN", [nurse], "Hunt Recruitment")
  with Peers = Services { ads: chain_of_reposts(["RN", "RN"]) + [(on_partner(ad), text)] } {
    with_services(() => {
      report = run_tool("--title casual", since_august).report()
      expect report.groups() == "p" and report.new_counts().sum() == 0
    })
  }
}

test "a likely original that doesn't match leads to no more requests" {
  ads = chain_of_reposts(["RN", "RN"]) + [posted_on(14, "t", "Theatre RN", [theatre], "Hunt")]
  with Peers = Services { ads } {
    with_services(() => {
      outcome = run_tool("--title theatre", since_august)
      expect outcome.asked == "1t" and outcome.report().new_counts().sum() == 1
      expect outcome.report().unread_likely_duplicates == 0
    })
  }
}

test "on any market, --title keeps its ads and the limit, whatever the order or the store" (
  posts: Posts,
  casual: [Bool; 8],
  limit: u8,
  seed: u32,
) {
  set_time_limit(120s)
  var services = services_of(posts), casual_ids = List<Text>()
  for at in 0..posts.size {
    if not casual[at] { continue }

    services.ads[at].0.title.add(" (Casual)")
    casual_ids.push("{at}")
  }

  with Peers = take services {
    with_services(() => {
      expected = run_tool().report().ids().filter(id => casual_ids.has(id))
      plain = run_tool("--title casual")
      expect plain.report().ids() == expected

      Peers.seed = seed
      short = with_store("--title casual --read-ahead --max-details {limit % 8}")
      asked = Peers.ids_asked_for()
      expect short.report().ids() == expected
      expect asked.size <= limit % 8 and Set.of(asked).size == asked.size
      expect with_store("--title casual").run.stdout == plain.run.stdout
    })
  }
}

test "another occupation's duplicate is only a sample if no other ad would do" {
  drivers = ["c", "d"].map(id => late(id, "Driver", [about, driver]))
  others = [cooks_ad(), early("y", "Baker", [about, baking]), early("z", "RN", [about, nurse])]
  (count, gone, asked) =
    each((3, "", "abxy"), (3, "x", "abxyz"), (2, "x", "abcxy"), (0, "", "abcd"))
  with Peers = Services { ads: carers_ads() + drivers + others[..count], withdrawn: [gone] } {
    with_services(() => {
      outcome = run_tool("--title care")
      expect outcome.asked == asked
        and outcome.report().groups() == "a b"
        and outcome.warnings().is_empty()
    })
  }
}

test "a short budget goes first to pairs that both have the words"
    with Peers = nurses_and_drivers() {
  Peers.ads.extend([
    early("e", "Courier", [driving], "Hunt"),
    late("f", "Courier Van Driver", [driving], "Hunt"),
  ])
  for edit post in Peers.ads[4..] { post.0.place.region = "Dubbo" }
  with_services(() => {
    expect run_tool("--title driver --max-details 2").asked == "cd"
    expect run_tool("--title driver --max-details 4").asked == "cdef"
  })
}
