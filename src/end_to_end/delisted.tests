// Ads that only a store still has, and reading ads ahead in case they're delisted.
import server/scenarios { Peers }
import ../banksia { about, help }
import ../main { with_services }
import ../samples { baking, sample }
import ./fake_services { Services, on_partner }
import ./postings {
  banksias_three, carers_ads, cooks_ad, drivers_ad, early, late, nurses_ads, with_withdrawn_samples,
}
import ./runs { Outcome, PrintedAd, first_week, run_tool, with_store }

with scenarios
with Peers = Services {}

// ## Delisted ads

fn before_the_repost() -> Services { Services { ads: [nurses_ads()[0], cooks_ad()] } }

fn take_down_and_repost() {
  Peers.ads[0] = nurses_ads()[1]
  Peers.withdrawn = ["a"]
}

test "a repost continues its vacancy though the original is delisted"
    with Peers = banksias_three() {
  with_services(() => {
    _ = with_store()
    _ = Peers.ads.remove(0)
    next = with_store()
    expect next.asked == "" and next.report().groups() == "ab x"
    expect next.report().delisted() == [PrintedAd { id: "a", closes: "2026-11-15", delisted: true }]
    expect next.run.stderr == "vacancies: 2 listed, 0 to read in full\n"
  })
}

test "a delisted ad that was never read is treated as withdrawn" with Peers = before_the_repost() {
  with_services(() => {
    expect with_store(period: first_week).asked == ""
    take_down_and_repost()

    next = with_store(each("", "--max-details 2"))
    report = next.report()
    expect next.asked == "bx" and report.groups() == "a b x" and report.new_counts() == [2, 0, 0, 1]
    expect report.delisted() == [PrintedAd { id: "a", closes: "2026-11-08", delisted: true }]
    expect report.unread_likely_duplicates == 1
  })
}

test "a delisted ad has its last description, though it changed after that"
    with Peers = banksias_three() {
  with_services(() => {
    _ = with_store()
    Peers.ads[0].0.closes = samples.day(14)
    expect with_store("--max-details 0").report().groups() == "a b x"

    _ = Peers.ads.remove(0)
    expect with_store("--max-details 0").report().groups() == "ab x"
  })
}

test "a delisted ad shows stock if its description was saved" {
  with Peers = Services { ads: carers_ads() + [cooks_ad()] } {
    with_services(() => {
      _ = with_store()
      _ = Peers.ads.pop()
      expect with_store("--max-details 0").report().groups() == "a b x"
    })
  }
}

// ## Reading ahead

test "an original that was read ahead is continued by its repost" with Peers = before_the_repost() {
  with_services(() => {
    if each(false, true) { Peers.ads[0].0.closes = none }
    expect with_store("--read-ahead", first_week).asked == "ax"
    take_down_and_repost()

    next = with_store()
    report = next.report()
    expect next.asked == "b" and report.groups() == "ab x"
    expect report.delisted() == [PrintedAd { id: "a", closes: "2026-11-08", delisted: true }]
    expect report.weeks.map(week => (week.new, week.continuing, week.ads))
      == [(2, 0, 2), (0, 1, 1), (0, 0, 0), (0, 1, 1)]
    expect next.run.stderr == "vacancies: 2 listed, 1 to read in full\n"
    expect run_tool().report().new_counts() == [1, 0, 0, 1]
  })
}

test "a delisted ad is left out of later weeks, and is ordinary if it's listed again"
    with Peers = before_the_repost() {
  with_services(() => {
    _ = with_store("--read-ahead", first_week)
    take_down_and_repost()
    _ = with_store()
    expect with_store(period: "--from 2026-12-14 --to 2026-12-20").report().groups() == "b x"

    Peers.ads.push(nurses_ads()[0])
    Peers.withdrawn = []
    again = with_store()
    expect again.asked == "" and again.run.stdout == run_tool().run.stdout
    expect again.report().vacancies[0].ads[0]
      == PrintedAd { id: "a", closes: "2026-11-15", delisted: false }
  })
}

test "reading ahead takes the latest first, then the board's, then by id" {
  posts = [("1", 0), ("9", 1), ("10", 1), ("0", 1), ("z", 2)].map(((id, posted)) => {
    ad = sample(id, "Job{id}", "Hunt", posted)
    (if id is "0" | "z" { on_partner(ad) } else { ad }, Text(baking))
  })

  with Peers = Services { ads: nurses_ads() + posts, withdrawn: ["9"] } {
    with_services(() => {
      asked =
        [3, 1, 0, 1, 1, 9, 9].map(limit => with_store("--read-ahead --max-details {limit}").asked)
      expect asked == ["abz", "10", "", "9", "0", "1", ""]
    })
  }
}

test "replacements come before reading ahead, and saved withdrawals cost nothing"
    with Peers = with_withdrawn_samples() {
  Peers.ads.push(late("n", "Vet", [help], "Paws"))
  with_services(() => {
    expect with_store("--read-ahead --max-details 4").asked == "abyz"
    expect with_store("--read-ahead --max-details 1").asked == "x"
    expect with_store("--max-details 0").report().groups() == "a b n x y z"
  })
}

test "what's read ahead doesn't affect the report, nor a later one that doesn't choose it" {
  // The last two show that the agencies' ads only share Banksia's stock, but nothing is like them,
  // and the agencies don't name it.
  unnamed = about.replace("Banksia Care", "It")
  ads = [
    early("a", "Cleaner", [unnamed], "Hunt"),
    late("b", "Cleaner", [unnamed], "Medistaff"),
    cooks_ad(),
    drivers_ad(),
  ]
  with Peers = Services { ads } {
    with_services(() => {
      plain = run_tool()
      expect plain.asked == "ab" and plain.report().groups() == "ab x z"
      expect with_store("--read-ahead") == Outcome { run: plain.run, asked: "abxz" }
      expect with_store().run.stdout == plain.run.stdout
    })
  }
}

test "a service that fails during reading ahead stops the run" with Peers = before_the_repost() {
  with_services(() => {
    Peers.breaks_after = 1
    run = with_store("--read-ahead").run
    expect run.exit_code == 3 and run.stdout == ""

    Peers.breaks_after = none
    expect with_store("--read-ahead").asked == "x"
  })
}
