// These tests run the real main against fakes of both services, on a simulated network and clock.
import json
import server/scenarios {
  Behavior, CommandResult, Peers, checkpoint, peer_address, run_command, set_peer,
  set_peer_behavior,
}
import ./ads { Ad }
import ./banksia { about, bus_runs, cook, driver, nurse, theatre }
import ./end_to_end/fake_services { Services, on_partner }
import ./end_to_end/postings {
  Posts, carers_ads, cooks_ad, early, late, posted_on, services_of, with_withdrawn_samples,
}
import ./end_to_end/runs {
  PrintedAd, PrintedWeek, early_closing, expect_report, first_week, november, run_tool, with_store,
}
import ./samples { baking, driving }

with scenarios
with Peers = Services {}

// ## Running the command

pub fn with_services(scene: fn()) {
  variables: [Str] = [
    "BOARD_URL={peer_address("board")}",
    "BOARD_TOKEN=board-placeholder",
    "PARTNER_URL={peer_address("partner")}",
    "PARTNER_TOKEN=partner-placeholder",
  ]
  scenarios.run(main, autostart: false, settings: variables, scene)
}

const three_weeks = "--from 2026-11-04 --to 2026-11-17"

const whole_report = """
  Week of     New  Continuing  Ads
  2026-11-02    1           1    3
  2026-11-09    2           1    3
  2026-11-16    2           1    3

  Vacancy 1: continuing
    board/van1  2026-09-27 to 2026-10-03  Acme  Driver           Sydney NSW
    board/van2  2026-11-02 to 2026-11-08  Acme  Delivery Driver  Sydney NSW

  Vacancy 2: new
    board/bread1    2026-11-02 to 2026-11-08  Acme  Baker          Sydney NSW
    partner/bread3  2026-11-04 to 2026-11-10  Hunt  Artisan Baker  Sydney NSW
    board/bread2    2026-11-16 to 2026-11-22  Acme  Baker          Sydney NSW

  Vacancy 3: new
    board/cakes  2026-11-09 to 2026-11-15  Acme  Baker  Sydney NSW

  Vacancy 4: new
    board/clerk  2026-11-09 to 2026-11-15  Ledger & Co  Clerk  Sydney NSW

  Vacancy 5: new
    partner/nurse  2026-11-16 to 2026-11-22  Hunt  Nurse  Sydney NSW

  Vacancy 6: new
    partner/vet  2026-11-16 to 2026-11-22  Paws  Vet  Sydney NSW

  """

// ## Tests

test "reposts and copies are grouped, whatever the order of the pages" (seed: u32) {
  with Peers = Services { seed } {
    with_services(() => {
      stderr = "vacancies: 9 listed, 7 to read in full\n"
      expect run_command(three_weeks) == CommandResult { stdout: whole_report, stderr }
      expect Peers.ids_asked_for().sorted()
        == ["bread1", "bread2", "bread3", "cakes", "nurse", "van1", "van2"]
    })
  }
}

test "a repost that's one day past the gap is a new vacancy" {
  with_services(() => {
    expect run_command("{three_weeks} --gap 29").stdout.lines()[1]
      == "2026-11-02    2           0    3"
  })
}

test "--json prints the same findings for programs" {
  with_services(() => {
    document = json.parse(run_command("{three_weeks} --json").stdout)
    expect document.at("weeks").item(1).at("new").int() == 2
    expect document.at("vacancies").item(1).at("ads").item(1).at("id").text() == "bread3"
  })
}

test "detail requests stay under the rate, and pages aren't held up by it" {
  with_services(() => {
    start = Clock.now()
    expect run_command("{three_weeks} --rate 2").stdout == whole_report

    times = Peers.reads.filter(read => read.peer == "board").map(read => read.at)
    expect times.size == 5 and times[1] - start < 10s and Peers.kept_to_rate(2)
  })
}

test "retries count toward each service's rate, but not toward --max-details" {
  rate = each(1, 3)
  with Peers = Services { refusals: 2 } {
    with_services(() => {
      expect run_command("{three_weeks} --rate {rate} --max-details 7").stdout == whole_report
      expect Peers.reads.size == 3 * 7
      expect Peers.kept_to_rate(rate)
    })
  }
}

test "a short budget is kept to, and the report says what it cost" {
  with_services(() => {
    run = run_command("{three_weeks} --max-details 4")
    warning = "Some vacancies may be counted twice: the wording of 2 likely duplicates wasn't read."
    expect Peers.ids_asked_for().sorted() == ["bread1", "bread2", "van1", "van2"]
    expect run.exit_code == 0 and run.stdout.contains(warning) and run.stderr.contains(warning)
  })
}

test "a withdrawn ad is a vacancy of its own, and the report says that it wasn't read" {
  with_services(() => {
    set_peer_behavior("board", Behavior { path: "/ads/bread2", response: :status(404) })
    run = run_command(three_weeks)
    expect run.exit_code == 0 and run.stdout.contains("1 likely duplicate wasn't read")
    expect run.stdout.contains(": new\n  board/bread2  ")
  })
}

test "if a service fails, it's named and no counts are printed" {
  (peer, path) = each(
    ("board", "/ads"),
    ("board", "/ads/cakes"),
    ("partner", "/listings"),
    ("partner", "/listings/bread3"),
  )
  behavior = each(
    Behavior { path, response: :status(401) },
    Behavior { path, response: :status(503) },
    Behavior { path, response: :stall },
    Behavior { path, body: "<html>" },
    Behavior { path, body: "\{}" },
  )
  with_services(() => {
    set_peer_behavior(peer, behavior)
    run = run_command(three_weeks)
    expect run.exit_code == 3 and run.stdout == ""
    expect run.stderr.contains("vacancies: can't read the {peer}: ")
  })
}

test "whatever goes wrong with the calls, the report is whole or there's none" {
  with_services(() => {
    set_peer("board", :flaky(20))
    set_peer("partner", :flaky(20))
    run = simulate(() => run_command(three_weeks))

    // It may be stopped, or the power may fail, between printing the report and exiting.
    was_killed_after_printing = run.exit_code is 137 | 143 and run.stdout != ""
    expect run.stdout
      == if run.exit_code == 0 or was_killed_after_printing { whole_report } else { "" }
  })
}

test "wrong options and settings are refused before any call" {
  command = each(
    "--from 2026-11-04",
    "--from 2026-11-04 --to 2026-11-03",
    "--from 2026-02-30 --to 2026-11-04",
    "--from 2026-11-04 --to 9999-12-31",
    "--from 2026-11-04 --to 2026-11-04 --gap 9999999",
    "--from 2026-11-04 --to 2026-11-04 --gap -1",
    "--from 2026-11-04 --to 2026-11-04 --similarity 0",
    "--from 2026-11-04 --to 2026-11-04 --rate 0",
    "--from 2026-11-04 --to 2026-11-04 --read-ahead",
    "--from 2026-11-04 --to 2026-11-04 --title ''",
    "--from 2026-11-04 --to 2026-11-04 --title ' / '",
    "PARTNER_TOKEN= --from 2026-11-04 --to 2026-11-04",
  )
  with_services(() => {
    since = checkpoint()
    expect run_command(command).exit_code == 2 and since.outgoing_calls("GET").is_empty()
  })
}

// ## One occupation

fn nurses_and_drivers() -> Services {
  Services {
    ads: [
      early("a", "Registered Nurse", [nurse]),
      late("b", "Registered Nurse", [nurse]),
      posted_on(0, "c", "Driver", [bus_runs], "Coastal Freight"),
      posted_on(14, "d", "Driver", [bus_runs], "Coastal Freight"),
    ],
  }
}

test "--title counts and lists only the ads that have its words" with Peers = nurses_and_drivers() {
  with_services(() => {
    nurses = run_tool("--title nurse").report()
    expect nurses.groups() == "ab" and nurses.new_counts() == [1, 0, 0, 0]
    expect nurses.continuing_counts() == [0, 1, 0, 1] and nurses.ad_counts() == [1, 1, 0, 1]

    drivers = run_tool("--title DRIVER").report()
    expect drivers.groups() == "cd" and drivers.new_counts() == [1, 0, 0, 0]
    expect drivers.continuing_counts() == [0, 1, 1, 1]
    expect run_tool().report().new_counts() == [2, 0, 0, 0]
  })
}

test "an agency's copy that has the words is in the same vacancy"
    with Peers = nurses_and_drivers() {
  (ad, text) = posted_on(2, "p", "Registered Nurse - Nights", [nurse], "Hunt Recruitment")
  Peers.ads.push((on_partner(ad), text))
  with_services(() => {
    report = run_tool("--title nurse").report()
    expect report.groups() == "abp" and report.new_counts() == [1, 0, 0, 0]
    expect report.continuing_counts() == [0, 1, 1, 1] and report.ad_counts() == [2, 2, 1, 1]
  })
}

test "--title takes whole words in any order, and only looks at titles" {
  titles = [
    ("e", "Nurse - Registered (Casual)"),
    ("f", "Enrolled NURSE"),
    ("g", "Nurse/Midwife"),
    ("h", "Nursery Hand"),
    ("i", "Nurses Wanted"),
  ]
  var ads = titles.map(((id, title)) => early(id, title, [nurse], "Employer {id}"))
  for edit post in ads { post.0.place.region = "Region {post.0.key.id}" }
  ads[3].0.teaser = "Help our nurse"
  with Peers = Services { ads } {
    with_services(() => {
      report = run_tool("--title nurse").report()
      expect report.groups() == "e f g" and report.new_counts() == [3, 0, 0, 0]
      words = each("registered nurse", "casual")
      expect run_tool("--title '{words}'").report().groups() == "e"
    })
  }
}

test "a trade mark or an accent hides neither an ad nor its repost" {
  (first, second, options) = each(
    ("Scrum Master™", "Scrum Master", ""),
    ("Scrum Master™", "Scrum Master", "--title 'scrum master'"),
    ("Café Manager", "Cafe Manager", ""),
    ("Café Manager", "Cafe Manager", "--title cafe"),
    ("Café Manager", "Cafe Manager", "--title café"),
  )
  ads = [early("a", first, [nurse]), late("b", second, [nurse])]
  expect_report(ads, ["ab"], [1, 0, 0, 0], [0, 1, 0, 1], options)
  with Peers = Services { ads } {
    with_services(() => {
      expect run_command("{november} {options}").stdout.contains(first)
    })
  }
}

test "in other scripts, --title takes a word's marks as part of it" {
  ads = [early("a", "माली", [nurse]), late("b", "मूल", [nurse])]
  expect_report(ads, ["a"], [1, 0, 0, 0], [0, 1, 0, 0], options: "--title माली")
}

test "if no ad has the words, the weeks are all zeros" with Peers = nurses_and_drivers() {
  with_services(() => {
    plumbers = run_tool("--title plumber")
    expect plumbers.asked == "" and plumbers.report().vacancies.is_empty()
    expect plumbers.report().weeks == List.filled(4, PrintedWeek { new: 0, continuing: 0, ads: 0 })
  })
}

test "a repost isn't new because its original lacks the words" with Peers = nurses_and_drivers() {
  Peers.ads[1].0.title = "Registered Nurse - Nights"
  with_services(() => {
    expect run_command("{november} --title nights").stdout == """
      Week of     New  Continuing  Ads
      2026-11-02    0           0    0
      2026-11-09    0           0    0
      2026-11-16    0           0    0
      2026-11-23    0           1    1

      Vacancy 1: continuing
        board/b  2026-11-23 to 2026-12-06  Banksia Care  Registered Nurse - Nights  Sydney NSW

      """
  })
}

test "--title limits reading ahead and delisted ads, but every listed ad is saved"
    with Peers = nurses_and_drivers() {
  [a, b, c, _] = copy Peers.ads else panic("there are four")
  with_services(() => {
    Peers.ads = [a, c]
    expect with_store("--read-ahead --title nurse", first_week).asked == "a"

    Peers.ads = [b]
    next = with_store("--title nurse")
    report = next.report()
    expect next.asked == "b" and report.groups() == "ab"
    expect report.delisted() == [PrintedAd { id: "a", closes: "2026-11-08", delisted: true }]
    expect report.new_counts() == [1, 0, 0, 0] and report.continuing_counts() == [0, 0, 0, 1]
    expect with_store().report().groups() == "ab c"
  })
}

test "other occupations' duplicates aren't asked for or warned of"
    with Peers = nurses_and_drivers() {
  with_services(() => {
    nurses = run_tool("--title nurse")
    expect nurses.asked == "ab" and nurses.report().unread_likely_duplicates == 0
    expect nurses.run.stderr == "vacancies: 4 listed, 2 to read in full\n"
  })
}

test "other occupations' duplicates use none of --max-details" with Peers = nurses_and_drivers() {
  with_services(() => {
    drivers = run_tool("--title driver --max-details 2")
    expect drivers.asked == "cd" and drivers == run_tool("--title DRIVER")

    unread = run_tool("--title driver --max-details 0").report()
    expect unread.groups() == "c d" and unread.new_counts() == [1, 0, 1, 0]
    expect unread.unread_likely_duplicates == 2
  })
}

test "odd ads in other occupations are still named" with Peers = nurses_and_drivers() {
  Peers.state_closing(Peers.ads[3].0, 2)
  with_services(() => {
    expect run_tool("--title nurse").run.stderr
      == "vacancies: 4 listed, 2 to read in full\nvacancies: board/d: {early_closing}\n"
  })
}

test "a likely duplicate without the words is only needed if it may be the original"
    with Peers = nurses_and_drivers() {
  Peers.ads[0].0.title = "Registered Nurse (Casual)"
  Peers.ads[1].0.title = "Registered Nurse (Permanent)"
  with_services(() => {
    original = run_tool("--title casual")
    expect original.asked == "" and original.report().unread_likely_duplicates == 0
    expect original.report().new_counts() == [1, 0, 0, 0]

    repost = run_tool("--title permanent")
    expect repost.asked == "ab" and repost.report().new_counts() == [0, 0, 0, 0]
    expect run_tool("--title permanent --max-details 0").report().unread_likely_duplicates == 2
  })
}

test "other occupations still show stock, or the report warns"
    with Peers = with_withdrawn_samples() {
  with_services(() => {
    carers = run_tool("--title 'care worker'")
    expect carers.asked == "abxyz" and carers.report().groups() == "a b"

    short = run_tool("--title 'care worker' --max-details 4").report()
    expect short.groups() == "ab" and short.ads_with_unchecked_stock == 2
  })
}

test "samples that match each other add no warning" {
  cooks = [cooks_ad(), late("y", "Cook", [about, cook])]
  with Peers = Services { ads: carers_ads() + cooks, withdrawn: ["a", "b"] } {
    with_services(() => {
      expect run_tool().report().ads_with_unchecked_stock == 2
      expect run_tool("--title care").report().ads_with_unchecked_stock == 0
    })
  }
}

// Each is only within the gap of the next, and the last is posted on 2 November.
fn chain_of_reposts(titles: [Str]) -> List<(Ad, Text)> {
  List.filled_by(titles.size, at => {
    posted_on(14 * (at + 1 - titles.size), "{at}", titles[at], [nurse])
  })
}

const since_august = "--from 2026-08-03 --to 2026-11-29 --gap 1"

test "reposts without the words still join those that have them" {
  with Peers = Services { ads: chain_of_reposts(["Casual RN", "RN", "RN", "RN", "Casual RN"]) } {
    with_services(() => {
      whole = run_tool("--title casual {each("", "--max-details 5")}", since_august)
      expect whole.asked == "01234" and whole.report().groups() == "04"
      expect whole.report().new_counts().sum() == 1 and whole.report().unread_likely_duplicates == 0

      short = run_tool("--title casual --max-details 3", since_august)
      expect short.asked == "234" and short.report().unread_likely_duplicates == 1
    })
  }
}

test "a copy of this week's repost isn't new, though only the copy has the words" {
  (ad, text) = posted_on(each(1, 6), "p", "Casual RN", [nurse], "Hunt Recruitment")
  with Peers = Services { ads: chain_of_reposts(["RN", "RN"]) + [(on_partner(ad), text)] } {
    with_services(() => {
      report = run_tool("--title casual", since_august).report()
      expect report.groups() == "p" and report.new_counts().sum() == 0
    })
  }
}

test "a likely original that doesn't match leads to no more requests" {
  ads = chain_of_reposts(["RN", "RN"]) + [posted_on(14, "t", "Theatre RN", [theatre], "Hunt")]
  with Peers = Services { ads } {
    with_services(() => {
      outcome = run_tool("--title theatre", since_august)
      expect outcome.asked == "1t" and outcome.report().new_counts().sum() == 1
      expect outcome.report().unread_likely_duplicates == 0
    })
  }
}

test "on any market, --title keeps its ads and the limit, whatever the order or the store" (
  posts: Posts,
  casual: [Bool; 8],
  limit: u8,
  seed: u32,
) {
  set_time_limit(120s)
  var services = services_of(posts), casual_ids = List<Text>()
  for at in 0..posts.size {
    if not casual[at] { continue }

    services.ads[at].0.title.add(" (Casual)")
    casual_ids.push("{at}")
  }

  with Peers = take services {
    with_services(() => {
      expected = run_tool().report().ids().filter(id => casual_ids.has(id))
      plain = run_tool("--title casual")
      expect plain.report().ids() == expected

      Peers.seed = seed
      short = with_store("--title casual --read-ahead --max-details {limit % 8}")
      asked = Peers.ids_asked_for()
      expect short.report().ids() == expected
      expect asked.size <= limit % 8 and Set.of(asked).size == asked.size
      expect with_store("--title casual").run.stdout == plain.run.stdout
    })
  }
}

test "another occupation's duplicate is only a sample if no other ad would do" {
  drivers = ["c", "d"].map(id => late(id, "Driver", [about, driver]))
  others = [cooks_ad(), early("y", "Baker", [about, baking]), early("z", "RN", [about, nurse])]
  (count, gone, asked) =
    each((3, "", "abxy"), (3, "x", "abxyz"), (2, "x", "abcxy"), (0, "", "abcd"))
  with Peers = Services { ads: carers_ads() + drivers + others[..count], withdrawn: [gone] } {
    with_services(() => {
      outcome = run_tool("--title care")
      expect outcome.asked == asked
        and outcome.report().groups() == "a b"
        and outcome.warnings().is_empty()
    })
  }
}

test "a short budget goes first to pairs that both have the words"
    with Peers = nurses_and_drivers() {
  Peers.ads.extend([
    early("e", "Courier", [driving], "Hunt"),
    late("f", "Courier Van Driver", [driving], "Hunt"),
  ])
  for edit post in Peers.ads[4..] { post.0.place.region = "Dubbo" }
  with_services(() => {
    expect run_tool("--title driver --max-details 2").asked == "cd"
    expect run_tool("--title driver --max-details 4").asked == "cdef"
  })
}
