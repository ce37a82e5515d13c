// What a store saves, and that it never changes a report on ads that stay the same.
import tasks
import server/scenarios {
  Behavior, CommandResult, Peers, becomes_true, checkpoint, count_writes_containing, main_host,
  power_loss, read_file, run_command, set_disk_fault, set_peer_behavior, start_command, wait,
  write_file,
}
import ../banksia { about, bus_runs }
import ../main { with_services }
import ../samples { baking, sample }
import ./fake_services { Services, on_partner }
import ./postings { Posts, banksias_three, early, late, posted_on, services_of }
import ./runs { Outcome, first_week, november, run_tool, with_store }

with scenarios
with Peers = Services {}

// ## Saved answers

test "an ad whose answer is saved isn't asked for again" with Peers = banksias_three() {
  with_services(() => {
    plain = run_tool()
    report = plain.report()
    expect main_host().edit_disk(disk => disk.files.is_empty())
    expect report.groups() == "ab x" and report.new_counts() == [2, 0, 0, 0]
    expect report.continuing_counts() == [0, 2, 0, 1]

    expect with_store() == plain and plain.asked == "abx"
    run = CommandResult { ..plain.run, stderr: "vacancies: 3 listed, 0 to read in full\n" }
    expect with_store() == Outcome { run, asked: "" }
    expect with_store("--max-details 0") == Outcome { run, asked: "" }
  })
}

test "repeated runs on a small budget get further each time" with Peers = banksias_three() {
  freight = "Coastal Freight"
  Peers.ads.push(early("c", "Driver", [bus_runs], freight))
  Peers.ads.push(posted_on(14, "d", "Driver", [bus_runs], freight))
  with_services(() => {
    first = with_store("--max-details 3")
    expect first.asked == "abx" and first.report().new_counts() == [3, 0, 1, 0]
    expect first.report().unread_likely_duplicates == 2

    second = with_store("--max-details 3")
    expect second.asked == "cd" and second.report().new_counts() == [3, 0, 0, 0]
    expect second.report().unread_likely_duplicates == 0
  })
}

test "a changed ad is asked for again, and keeps its description if it's withdrawn"
    with Peers = banksias_three() {
  with_services(() => {
    _ = with_store()
    is_withdrawn = each(false, true)
    Peers.ads[1].0.closes = samples.day(41)
    Peers.ads[1].1 = "{about}\n{bus_runs}"
    if is_withdrawn { Peers.withdrawn.push("b") }

    second = with_store()
    report = second.report()
    expect second.asked == "b" and report.unread_likely_duplicates == 0
    expect report.groups() == if is_withdrawn { "ab x" } else { "a b x" }
    expect report.new_counts() == [2, 0, 0, Int(not is_withdrawn)]

    third = with_store()
    expect third.asked == "" and third.run.stdout == second.run.stdout
  })
}

test "a run that a service fails keeps the answers that it got" with Peers = banksias_three() {
  with_services(() => {
    Peers.breaks_after = 2
    expect with_store().run.exit_code == 3
    third = copy Peers.reads[2].route[2]

    Peers.breaks_after = none
    next = with_store()
    expect next.asked == third and next.run.stdout == run_tool().run.stdout
  })
}

fn expect_store_is_refused(reason: Str) {
  since = checkpoint()
  stderr = "vacancies: can't use the store kept: {reason}\n"
  expect with_store().run == CommandResult { exit_code: 5, stderr }
  expect since.outgoing_calls("GET").is_empty()
}

test "a plain file can't be a store" {
  with_services(() => {
    write_file("kept", "notes")
    expect_store_is_refused(`"kept": it isn't a folder`)
    expect read_file("kept") == "notes"
  })
}

test "a damaged store is refused, and left as it is" with Peers = banksias_three() {
  with_services(() => {
    _ = with_store()
    names = main_host().edit_disk(disk => disk.files.keys())
    for name in names { write_file(name, "junk\n") }

    expect_store_is_refused("it's damaged")
    expect main_host().edit_disk(disk => disk.files.keys()) == names
    expect names.all(name => read_file(name) == "junk\n")
  })
}

test "a store that's in use is refused, until that run is killed" with Peers = banksias_three() {
  with_services(() => {
    other = start_command("{november} --store kept --rate 1")
    expect becomes_true(10s, () => Peers.reads.size == 1)
    expect_store_is_refused("another run is using it")

    other.signal(:kill)
    expect other.wait_for_exit(1s) == 137
    expect with_store().report().groups() == "ab x"
  })
}

// Pairs of likely duplicates, each from an advertiser of its own, with the second on the partner.
fn many_pairs(count: Size) -> Services {
  Services {
    ads: List.filled_by(2 * count, at => {
      ad = sample("{at}", "Job{at / 2}", "Employer{at / 2}")
      (if at % 2 == 0 { ad } else { on_partner(ad) }, Text(baking))
    }),
  }
}

test "saving holds up neither service, and a kill loses at most 100 answers"
    with Peers = many_pairs(90) {
  set_time_limit(120s)
  with_services(() => {
    first = start_command("{november} --store kept --rate 40")
    wait(90s)
    expect Peers.reads.size == 2 * 2 * 40

    first.signal(:kill)
    expect first.wait_for_exit(1s) == 137
    if each(false, true) { power_loss() }

    expect with_store().report().vacancies.size == 90
    expect Peers.reads.size <= 180 - 160 + 100
  })
}

test "a run that's killed after 101 answers has saved at least one" {
  set_time_limit(120s)
  ads = List.filled_by(150, at => at).flat_map(at => [
    early("a{at}", "Job{at}", [banksia.nurse], "Employer{at}"),
    late("b{at}", "Job{at}", [banksia.nurse], "Employer{at}"),
  ])
  with Peers = Services { ads, stalls_after: 101 } {
    with_services(() => {
      first = start_command("{november} --store kept --rate 1000")
      expect becomes_true(20s, () => Peers.reads.size == 102)
      answered = Set.of(Peers.ids_asked_for()[..101])
      first.signal(:kill)
      expect first.wait_for_exit(1s) == 137

      Peers.stalls_after = none
      expect with_store("--rate 1000").report().vacancies.size == 150
      expect Peers.ids_asked_for().count(id => answered.has(id)) <= 100
    })
  }
}

test "one service's answers are kept when the other fails" with Peers = many_pairs(3) {
  (failing, path, left) = each(("partner", "/listings/3", "35"), ("board", "/ads/2", "24"))
  with_services(() => {
    set_peer_behavior(failing, Behavior { path, response: :status(500) })
    expect with_store().run.exit_code == 3

    set_peer_behavior(failing, Behavior { path })
    expect with_store().asked == left
  })
}

test "there's no report if the store can't be written" with Peers = banksias_three() {
  with_services(() => {
    _ = with_store("--max-details 0")
    set_disk_fault(each(:full, :error))
    Peers.breaks_after = each<Int?>(none, 2)
    run = with_store().run
    expect run.exit_code == 5 and run.stdout == "" and run.stderr.contains("the store kept: ")
  })
}

test "no token is saved" {
  with_services(() => {
    _ = with_store()
    expect count_writes_containing("sourdough") > 0 and count_writes_containing("placeholder") == 0
  })
}

// ## Whatever earlier runs did

test "an ad isn't taken for delisted because its closing date is too early to be listed"
    with Peers = banksias_three() {
  cooks = sample("x", "Cook", "Banksia Care", 9)
  Peers.ads[2].0 = cooks
  Peers.state_closing(cooks, 2)
  with_services(() => {
    expect with_store().report().groups() == "ab x"

    later = "--from 2026-11-09 --to 2026-11-29 --gap 0"
    expect with_store(period: later).run.stdout == run_tool(period: later).run.stdout
  })
}

data Weeks { first: u8, more: u8, gap: u8 }

fn Weeks.options(self) -> Text {
  (first, more) = (Int(@first) % 6, Int(@more) % 4)
  "--from {samples.day(7 * first)} --to {samples.day(7 * (first + more))} --gap {@gap % 31}"
}

type Ending = finished | service_fails(u8) | killed(u8)

data EarlierRun { weeks: Weeks, limit: u8, reads_ahead: Bool, ending: Ending }

type EarlierRuns = List<EarlierRun> where it.size <= 3

// Makes the run, checks its rate and number, and returns the ads whose answers it has to keep.
fn EarlierRun.make(self) -> List<Text> {
  Peers.reads.clear()
  Peers.breaks_after = if @ending is :service_fails(after) { some(Int(after) % 4) } else { none }
  limit = @limit % 10
  ahead = if @reads_ahead { "--read-ahead" } else { "" }
  process = start_command("{@weeks.options()} --store kept --rate 2 --max-details {limit} {ahead}")
  if @ending is :killed(seconds) and process.wait_for_exit(1s * seconds) is none {
    process.signal(:kill)
  }

  exit_code = process.wait_for_exit(1h)
  expect exit_code == 0
    or (exit_code == 3 and @ending is :service_fails(_))
    or (exit_code == 137 and @ending is :killed(_))

  asked = Peers.ids_asked_for()
  expect Set.of(asked).size <= limit
  expect Peers.kept_to_rate(2)

  answered = if exit_code == 137 { 0 } else { Peers.breaks_after else asked.size }
  Peers.breaks_after = none
  copy asked.first_items(answered)
}

test "while the ads don't change, earlier runs only change what's asked for" (
  posts: Posts,
  earlier: EarlierRuns,
  weeks: Weeks,
) {
  set_time_limit(120s)
  with Peers = services_of(posts) {
    with_services(() => {
      var kept = Set<Text>()
      for run in earlier {
        answered = run.make()
        expect not Peers.reads.any(read => kept.has(read.route[2]))
        kept.extend(answered)
      }

      stored = with_store(period: weeks.options())
      expect not Peers.reads.any(read => kept.has(read.route[2]))

      plain = run_tool(period: weeks.options())
      expect stored.run.exit_code == 0 and stored.run.stdout == plain.run.stdout
    })
  }
}

test "after a kill, a power cut or a failing disk at any point, the next run just works"
    with Peers = banksias_three() {
  set_time_limit(120s)
  with_services(() => {
    if each(false, true) { _ = with_store("--read-ahead --max-details 1", first_week) }
    plain = run_tool().run.stdout
    run = simulate(() => run_command("{november} --json --store kept"))
    expect run.stdout
      == if run.exit_code == 0 or (run.exit_code is 137 | 143 and run.stdout != "") {
        plain
      } else {
        ""
      }

    next = with_store()
    expect next.run.exit_code == 0 and next.run.stdout == plain
    if run.exit_code == 0 { expect next.asked == "" }
  })
}

test "of two runs that start together, each gives the report or finds the store in use"
    with Peers = banksias_three() {
  with_services(() => {
    command = "{november} --json --store kept"
    runs = simulate(only: [], () => tasks.map_index(2, _ => run_command(command)))
    expect Peers.ids_asked_for().sorted() == ["a", "b", "x"]

    plain = run_tool().run.stdout
    for run in runs {
      expect run.stdout == plain or (run.exit_code == 5 and run.stderr.contains("another run"))
    }
  })
}
