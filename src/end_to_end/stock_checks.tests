// The ads that the command reads to check stock, and its warning when it can't.
import server/scenarios { CommandResult, Peers }
import ../ads { Ad }
import ../banksia { about, cook, driver, help, nurse, theatre }
import ../main { with_services }
import ../samples { baking, sample }
import ./fake_services { Services, on_partner }
import ./postings {
  Posting, carers_ads, cooks_ad, drivers_ad, early, late, posted_on, with_withdrawn_samples,
}
import ./runs { expect_report, run_tool, with_store }

with scenarios
with Peers = Services {}

// ## Withdrawn samples

test "a withdrawn sample is replaced" with Peers = with_withdrawn_samples() {
  with_services(() => {
    outcome = run_tool()
    report = outcome.report()
    expect outcome.asked == "abxyz" and report.groups() == "a b x y z"
    expect report.new_counts() == [2, 0, 2, 1]
    expect report.ads_with_unchecked_stock == 0 and outcome.warnings().is_empty()
  })
}

test "with no budget left to replace it, the report warns" with Peers = with_withdrawn_samples() {
  with_services(() => {
    outcome = run_tool("--max-details 4")
    report = outcome.report()
    expect outcome.asked == "abyz" and report.groups() == "ab x y z"
    expect report.new_counts() == [2, 0, 2, 0]
    expect report.ads_with_unchecked_stock == 2 and report.unread_likely_duplicates == 0
    expect outcome.warnings()
      == ["vacancies: Some vacancies may have been merged: the stock of 2 ads couldn't be checked."]
  })
}

// Another of Banksia's ads, under a title of its own that may share a word with the carers'.
data OtherJob { shares_a_word: Bool, is_withdrawn: Bool, is_on_partner: Bool }

type OtherJobs = List<OtherJob> where it.size <= 9

// Each is posted a day before the last, and its id is its position.
fn services_with(others: [OtherJob], seed: u32 = 0) -> Services {
  var ads = carers_ads(), withdrawn = List<Text>()
  for at, other in others {
    title = if other.shares_a_word { "Care Job{at}" } else { "Job{at}" }
    ad = sample("{at}", title, "Banksia Care", 20 - at)
    ads.push((if other.is_on_partner { on_partner(ad) } else { ad }, cooks_ad().1))
    if other.is_withdrawn { withdrawn.push("{at}") }
  }

  Services { ads, withdrawn, seed }
}

// A plain model, which asks for one sample at a time. Returns their positions.
fn samples_to_try(others: [OtherJob], room: Int) -> List<Int> {
  best_first = List.filled_by(others.size, at => Int(at)).sorted_by(at => others[at].shares_a_word)
  var tried = List<Int>()
  for at in best_first {
    is_enough = tried.count(each => not others[each].is_withdrawn) == 2
    if is_enough or tried.size == 6 or tried.size == room { break }
    tried.push(at)
  }

  tried
}

fn expect_samples_are_replaced(others: [OtherJob], limit: Int, seed: u32) {
  is_pair_read = limit >= 2 + min(others.size, 2)
  tried = if is_pair_read { samples_to_try(others, limit - 2) } else { List<Int>() }
  is_merged = is_pair_read and tried.all(at => others[at].is_withdrawn)
  with Peers = services_with(others, seed) {
    with_services(() => {
      outcome = run_tool("--max-details {limit} --rate 2")
      report = outcome.report()
      expect outcome.asked
        == tried.sorted().map(at => "{at}").join("") + if is_pair_read { "ab" } else { "" }
      expect report.vacancies.size == others.size + 2 - Int(is_merged)
      expect report.ads_with_unchecked_stock == if is_merged and others.size > 0 { 2 } else { 0 }
      expect Peers.kept_to_rate(2)
    })
  }
}

test "whichever samples are withdrawn, the next best are tried, within the rate and the number" (
  others: OtherJobs,
  limit: u8,
  seed: u32,
) {
  expect_samples_are_replaced(others, each(limit % 9, 99), seed)
}

test "no more than six samples are tried" {
  gone = OtherJob { shares_a_word: each(false, true), is_withdrawn: true, is_on_partner: false }
  left = OtherJob { ..gone, is_withdrawn: false }
  expect_samples_are_replaced(List.filled(each(4..=7), gone) + [left, left], 99, 0)
}

test "delisted ads with no description aren't among the six samples" {
  gone = OtherJob { shares_a_word: false, is_withdrawn: true, is_on_partner: false }
  still_listed = each(0, 2)
  with Peers = services_with(
    List.filled(still_listed + 7, gone) + [OtherJob { ..gone, is_withdrawn: false }]
  ) {
    with_services(() => {
      _ = with_store("--max-details 0")
      Peers.ads.remove_range(2 + still_listed, 9 + still_listed)
      next = with_store()
      expect next.asked == if still_listed == 0 { "7ab" } else { "019ab" }
      expect next.report().vacancies.all(vacancy => vacancy.ads.size == 1)
    })
  }
}

test "delisted ads with no description aren't samples, though their run read other ads" {
  trades = List.filled_by(7, at => posted_on(5, "{at}", "Trade{at}", [about, cook]))
  drivers = [(0, "c"), (14, "d")].map(((day, id)) => {
    posted_on(day, id, "Driver", [driver], "Coastal Freight")
  })

  with_services(() => {
    Peers.ads = trades + drivers
    expect with_store().asked == "cd"

    Peers.ads = [
      early("a", "Registered Nurse", [nurse]),
      late("b", "Registered Nurse", [nurse]),
      cooks_ad(),
    ]
    expect with_store().asked == "abx"
  })
}

type Postings = List<Posting> where it.size <= 14

test "on any market, no ad is asked for twice or beyond the number, and the order doesn't matter" (
  postings: Postings,
  limit: u8,
  seed: u32,
) {
  var ads = List<(Ad, Text)>(), withdrawn = List<Text>()
  for at, posting in postings {
    (title, advertiser) = ("Job{posting.title % 6}", "Employer{posting.advertiser % 2}")
    ad = sample("{at}", title, advertiser, posting.posted % 3)
    ads.push((ad, carers_ads()[at % 2].1))
    if posting.is_withdrawn { withdrawn.push("{at}") }
  }

  results = [0, seed].map(order => {
    with Peers = Services { ads, withdrawn, seed: order } {
      var run = CommandResult {}
      with_services(() => run = run_tool("--max-details {limit % 12}").run)
      asked = Peers.ids_asked_for()
      expect run.exit_code == 0 and asked.size <= limit % 12 and Set.of(asked).size == asked.size
      run
    }
  })

  expect results[0] == results[1]
}

// ## Quoted stock

fn agencies_ads(second_job: Str = theatre, stock: Str = about) -> List<(Ad, Text)> {
  [
    early("a", "Registered Nurse", [stock, nurse], "Hunt Recruitment"),
    late("b", "Registered Nurse", [stock, second_job], "Medistaff"),
  ]
}

fn quoting_banksia(second_job: Str = theatre) -> Services {
  Services {
    ads: agencies_ads(second_job) + [cooks_ad(), late("y", "Cook", [about, cook]), drivers_ad()],
  }
}

test "with --title, an employer's stock doesn't join two agencies' jobs"
    with Peers = quoting_banksia() {
  with_services(() => {
    outcome = run_tool("--title nurse")
    report = outcome.report()
    expect report.groups() == "a b"
      and report.new_counts() == [1, 0, 0, 1]
      and outcome.warnings().is_empty()
  })
}

test "if the quoted employer's ads are left unread, the report warns"
    with Peers = quoting_banksia() {
  with_services(() => {
    outcome = run_tool("--title nurse --max-details 2")
    report = outcome.report()
    expect outcome.asked == "ab" and report.groups() == "ab"
    expect report.ads_with_unchecked_stock == 2
    expect outcome.warnings()
      == ["vacancies: Some vacancies may have been merged: the stock of 2 ads couldn't be checked."]
  })
}

test "a quoted employer's stock is checked though it has no likely duplicates" {
  ads = agencies_ads() + [cooks_ad(), drivers_ad()]
  expect_report(ads, ["a", "b", "x", "z"], new: [3, 0, 0, 1], continuing: [0, 3, 0, 0])
}

test "two agencies' ads for one job still match" with Peers = quoting_banksia(nurse) {
  with_services(() => {
    outcome = run_tool("--title nurse")
    expect outcome.report().groups() == "ab" and outcome.warnings().is_empty()
  })
}

test "a quoted employer's delisted ads show its stock if they were read, or else the report warns" {
  was_read_ahead = each(false, true)
  with_services(() => {
    Peers.ads = [cooks_ad(), drivers_ad()]
    _ = with_store(if was_read_ahead { "--read-ahead" } else { "" })

    Peers.ads = agencies_ads()
    next = with_store("--title nurse")
    report = next.report()
    expect next.asked == "ab"
    expect (report.groups(), report.ads_with_unchecked_stock)
      == if was_read_ahead { ("a b", 0) } else { ("ab", 2) }
  })
}

test "a quoted employer's samples come before reading ahead, and aren't in the number to read" {
  vets_ad = posted_on(22, "v", "Vet", [driver], "Paws")
  with Peers = Services { ads: agencies_ads() + [cooks_ad(), drivers_ad(), vets_ad] } {
    with_services(() => {
      outcome = with_store("--read-ahead --max-details 4")
      expect outcome.asked == "abxz" and outcome.report().groups() == "a b v x z"
      expect outcome.run.stderr == "vacancies: 5 listed, 2 to read in full\n"
    })
  }
}

// How the stock may name an employer that's listed as "St Luke's Care Pty Ltd".
table Mention | text: Str                    | is_its_name: Bool {
  whole       | "St Luke's Care Pty Ltd"     | true
  plain       | "ST. LUKES CARE"             | true
  possessive  | "The St Luke’s Care's group" | true
  longer      | "St Luke's Careers"          | false
  partial     | "Luke's Care"                | false
  nobody      | "Our client"                 | false
}

data EmployersAd { title: u8, is_withdrawn: Bool, is_on_partner: Bool }

type EmployersAds = List<EmployersAd> where it.size <= 6

// Its ads are too far apart in time to be likely duplicates. Their ids are their positions.
fn quoting(stock: Str, own: [EmployersAd]) -> Services {
  jobs: [(Str, Str)] = [("Cook", cook), ("Driver", driver), ("Pastry Cook", baking)]
  var services = Services { ads: agencies_ads(theatre, stock) }
  for at, post in own {
    (title, duties) = jobs[post.title % 3]
    ad = sample("{at}", title, "St Luke's Care Pty Ltd", 42 * at)
    services.ads.push((if post.is_on_partner { on_partner(ad) } else { ad }, "{stock}\n{duties}"))
    if post.is_withdrawn { services.withdrawn.push("{at}") }
  }

  services
}

fn count_titles(own: [EmployersAd]) -> Int { Set.of(own.map(post => post.title % 3)).size }

test "stock that names an employer with two titles never joins two jobs without a warning" (
  mention: Mention,
  own: EmployersAds,
  limit: u8?,
  has_title: Bool,
  seed: u32,
) {
  period = "--from 2026-11-02 --to 2027-06-27"
  var options = "--rate 2"
  if limit is some(most) { options.add(" --max-details {2 + most % 5}") }
  if has_title { options.add(" --title nurse") }

  with Peers = quoting(about.replace("Banksia Care", mention.text), own) {
    with_services(() => {
      outcome = run_tool(options, period)
      report = outcome.report()
      is_merged = report.groups().contains("ab")
      if mention.is_its_name and count_titles(own) >= 2 {
        expect report.ads_with_unchecked_stock == if is_merged { 2 } else { 0 }
        can_be_checked = count_titles(own.filter(post => not post.is_withdrawn)) >= 2
        if limit is none { expect is_merged != can_be_checked }
      } else {
        expect outcome.asked == "ab" and report.ads_with_unchecked_stock == 0
      }

      if limit is some(most) { expect Peers.reads.size <= 2 + most % 5 }
      expect Peers.kept_to_rate(2)

      Peers.seed = seed
      expect with_store(options, period) == outcome
      if limit is none {
        expect with_store(options, period).run.stdout == outcome.run.stdout
      }
    })
  }
}

test "an employer isn't checked if only one ad names it, or the two don't match"
    with Peers = quoting_banksia(nurse) {
  (text, groups) = each<(Text, Text)>((nurse, "ab"), ("Join Banksia Care.\n{theatre}", "a b"))
  Peers.ads[1].1 = text
  with_services(() => {
    outcome = run_tool("--title nurse")
    expect outcome.asked == "ab"
      and outcome.report().groups() == groups
      and outcome.warnings().is_empty()
  })
}

test "no more than six of a quoted employer's ads are tried" {
  others = List.filled_by(9, at => early("{at}", "Job{at}", [about, cook]))
  with Peers = Services {
    ads: agencies_ads() + others,
    withdrawn: others.map(post => post.0.key.id),
  } {
    with_services(() => {
      outcome = run_tool()
      expect outcome.report().ads_with_unchecked_stock == 2 and outcome.asked == "012345ab"
    })
  }
}

test "samples in another occupation don't lead to the employers that they quote" {
  porters = ["c", "d"].map(id => early(id, "Porter", [about, help], "Hunt Recruitment"))
  with Peers = Services {
    ads: agencies_ads(nurse, stock: "") + porters + [cooks_ad(), drivers_ad()],
  } {
    with_services(() => {
      outcome = run_tool("--title nurse")
      expect outcome.asked == "abcd" and outcome.warnings().is_empty()
    })
  }
}
