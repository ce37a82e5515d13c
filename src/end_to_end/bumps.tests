// Ads that keep their id, while their posting date moves between runs.
import time
import server/scenarios { Peers, run_command }
import ../ads { Ad }
import ../banksia { nurse }
import ../main { with_services }
import ../samples
import ./fake_services { Services }
import ./postings { posted_on }
import ./runs { first_week, november, with_store }

with scenarios
with Peers = Services {}

fn nurses_ad_on(day: Int) -> (Ad, Text) { posted_on(day, "a", "Registered Nurse", [nurse]) }

// Has a store see the ad on 2 November, and then moves it to the 23rd.
fn save_and_bump() {
  Peers.ads = [nurses_ad_on(0)]
  expect with_store(period: first_week).report().new_counts() == [1]
  Peers.ads = [nurses_ad_on(21)]
}

// Returns the report's lines for ad a, without its names.
fn dates_shown(options: Str = november) -> List<Text> {
  printed = run_command("{options} --store kept").stdout
  printed.lines().filter_map(line => line.strip_prefix("  board/a  ")).map(line => {
    line.replace("  Banksia Care  Registered Nurse  Sydney NSW", "")
  })
}

test "a bumped ad is up from its earlier date, if that's within this run's gap" {
  with_services(() => {
    save_and_bump()
    report = with_store().report()
    expect report.new_counts() == [1, 0, 0, 0] and report.continuing_counts() == [0, 1, 1, 1]
    expect report.ad_counts() == [1, 1, 1, 1] and dates_shown() == ["2026-11-02 to 2026-12-06"]

    expect dates_shown("{november} --gap 7") == ["2026-11-23 to 2026-12-06"]
    expect with_store("--gap 7").report().new_counts() == [0, 0, 0, 1]
    expect with_store("--gap 8").report().new_counts() == [1, 0, 0, 0]
  })
}

test "an id that comes back with another title or place is a new ad" {
  with_services(() => {
    save_and_bump()
    if each(false, true) {
      Peers.ads[0].0.title = "Driver"
    } else {
      Peers.ads[0].0.place.region = "Dubbo"
    }

    expect with_store().report().new_counts() == [0, 0, 0, 1]
  })
}

test "an ad keeps its first date through several bumps, and after it's delisted" {
  december = "--from 2026-12-14 --to 2026-12-27"
  with_services(() => {
    save_and_bump()
    _ = with_store()
    Peers.ads = [nurses_ad_on(42)]
    for ending in ["", "  delisted"] {
      report = with_store(period: december).report()
      expect report.new_counts() == [0, 0] and report.continuing_counts() == [1, 1]
      expect dates_shown(december) == ["2026-11-02 to 2026-12-27{ending}"]
      Peers.ads = []
    }
  })
}

test "a bump doesn't take an ad out of the week when it was new" {
  with_services(() => {
    save_and_bump()
    _ = with_store()
    report = with_store(period: first_week).report()
    expect report.new_counts() == [1] and report.groups() == "a"
    expect dates_shown(first_week) == ["2026-11-02 to 2026-11-29  delisted"]
  })
}

test "an id that's always listed under two dates is taken for a bump, if runs see them in turn" {
  later_week = "--from 2026-11-30 --to 2026-12-06 --gap 8"
  with Peers = Services { ads: [nurses_ad_on(0), nurses_ad_on(21)] } {
    with_services(() => {
      _ = with_store(period: first_week)
      expect dates_shown(later_week) == ["2026-11-02 to 2026-12-06"]
      expect run_command(later_week).stdout.contains("board/a  2026-11-23 to 2026-12-06")
    })
  }
}

test "a bumped ad is asked for again, and still grouped with a copy of its first posting" {
  copied = posted_on(-20, "p", "Registered Nurse", [nurse], "Hunt Recruitment")
  with_services(() => {
    Peers.ads = [nurses_ad_on(0), copied]
    _ = with_store(period: first_week)
    Peers.ads[0] = nurses_ad_on(21)
    next = with_store("--gap 8")
    expect next.asked == "a" and next.report().groups() == "ap"
  })
}

table Edit   | is_same_job: Bool {
  nothing    | true
  teaser     | true
  spelling   | true
  title      | false
  advertiser | false
  region     | false
}

// What happens to an ad between two runs, and the second run's gap.
data Move { days_later: u8, days_up: u8?, change: Edit, gap: u8 }

type Moves = List<Move> where it.size <= 5

// Its days are few, so that a date often stays the same or is just within the gap.
fn Move.applied_to(self, before: Ad) -> Ad {
  day = time.days_between(samples.day(0), before.posted) + [7, 14, 21, 0, -7][@days_later % 5]
  closes = @days_up.map(days => samples.day(day + [6, 13][days % 2]))
  var ad = Ad { ..before, posted: samples.day(day), closes }
  match @change {
    :nothing => {}
    :teaser => ad.teaser.add("x")
    :spelling => ad.title.add("!")
    :title => ad.title.add("x")
    :advertiser => ad.advertiser.add("x")
    :region => ad.place.region.add("x")
  }

  ad
}

// A version of the ad that a run saw, and the latest Sunday that had then been counted.
data Sighting { ad: Ad, is_same_job: Bool, last_sunday: time.Date }

// A plain model of the day that the ad's vacancy began.
fn day_begun(seen: [Sighting], gap: Int) -> time.Date {
  var begun = seen[0].ad.posted
  for at in 1..seen.size {
    (before, now) = (seen[at - 1], seen[at])
    wait = time.days_between(before.ad.closes else before.last_sunday, now.ad.posted)
    is_in_time =
      now.ad.posted == before.ad.posted or (now.ad.posted > before.ad.posted and wait <= gap)
    if not (now.is_same_job and is_in_time) { begun = now.ad.posted }
  }

  begun
}

test "however an ad changes between runs, it's new just in the week that its vacancy began" (
  moves: Moves,
) {
  set_time_limit(120s)
  with_services(() => {
    var ad = nurses_ad_on(35).0, seen = List<Sighting>(), last_sunday = samples.day(6)
    for move in moves {
      ad = move.applied_to(ad)
      last_sunday = max(last_sunday, ad.posted.plus_days(6) else panic("it's near 2026"))
      seen.push(Sighting { ad, is_same_job: move.change.is_same_job, last_sunday })

      gap = [30, 8, 7, 1, 0][move.gap % 5]
      week = time.days_between(samples.day(0), day_begun(seen, gap)) / 7
      for is_listed in [true, false] {
        Peers.ads = if is_listed { [(ad, nurse)] } else { [] }
        report = with_store("--gap {gap}", "--from 2026-11-02 --to {last_sunday}").report()
        expect report.groups() == "a" and report.delisted().is_empty() == is_listed
        expect report.new_counts() == List.filled_by(report.weeks.size, at => Int(at == week))
      }
    }
  })
}
