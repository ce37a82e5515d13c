// These tests run the real main against fakes of both services, on a simulated network and clock.
// They cover the report, the limits and failures. Each other subject has a file in end_to_end/.
import json
import server/scenarios {
  Behavior, CommandResult, Peers, checkpoint, peer_address, run_command, set_peer,
  set_peer_behavior, start_command,
}
import ./banksia
import ./end_to_end/fake_services { Services }
import ./end_to_end/postings { early }
import ./end_to_end/runs { november }

with scenarios
with Peers = Services {}

pub fn with_services(scene: fn()) {
  variables: [Str] = [
    "BOARD_URL={peer_address("board")}",
    "BOARD_TOKEN=board-placeholder",
    "PARTNER_URL={peer_address("partner")}",
    "PARTNER_TOKEN=partner-placeholder",
  ]
  scenarios.run(main, autostart: false, settings: variables, scene)
}

const three_weeks = "--from 2026-11-04 --to 2026-11-17"

const whole_report = """
  Week of     New  Continuing  Ads
  2026-11-02    1           1    3
  2026-11-09    2           1    3
  2026-11-16    2           1    3

  Vacancy 1: continuing
    board/van1  2026-09-27 to 2026-10-03  Acme  Driver           Sydney NSW
    board/van2  2026-11-02 to 2026-11-08  Acme  Delivery Driver  Sydney NSW

  Vacancy 2: new
    board/bread1    2026-11-02 to 2026-11-08  Acme  Baker          Sydney NSW
    partner/bread3  2026-11-04 to 2026-11-10  Hunt  Artisan Baker  Sydney NSW
    board/bread2    2026-11-16 to 2026-11-22  Acme  Baker          Sydney NSW

  Vacancy 3: new
    board/cakes  2026-11-09 to 2026-11-15  Acme  Baker  Sydney NSW

  Vacancy 4: new
    board/clerk  2026-11-09 to 2026-11-15  Ledger & Co  Clerk  Sydney NSW

  Vacancy 5: new
    partner/nurse  2026-11-16 to 2026-11-22  Hunt  Nurse  Sydney NSW

  Vacancy 6: new
    partner/vet  2026-11-16 to 2026-11-22  Paws  Vet  Sydney NSW

  """

test "reposts and copies are grouped, whatever the order of the pages" (seed: u32) {
  with Peers = Services { seed } {
    with_services(() => {
      stderr = "vacancies: 9 listed, 7 to read in full\n"
      expect run_command(three_weeks) == CommandResult { stdout: whole_report, stderr }
      expect Peers.ids_asked_for().sorted()
        == ["bread1", "bread2", "bread3", "cakes", "nurse", "van1", "van2"]
    })
  }
}

test "a repost that's one day past the gap is a new vacancy" {
  with_services(() => {
    expect run_command("{three_weeks} --gap 29").stdout.lines()[1]
      == "2026-11-02    2           0    3"
  })
}

test "--json prints the same findings for programs" {
  with_services(() => {
    document = json.parse(run_command("{three_weeks} --json").stdout)
    expect document.at("weeks").item(1).at("new").int() == 2
    expect document.at("vacancies").item(1).at("ads").item(1).at("id").text() == "bread3"
  })
}

test "detail requests stay under the rate, and pages aren't held up by it" {
  with_services(() => {
    start = Clock.now()
    expect run_command("{three_weeks} --rate 2").stdout == whole_report

    times = Peers.reads.filter(read => read.peer == "board").map(read => read.at)
    expect times.size == 5 and times[1] - start < 10s and Peers.kept_to_rate(2)
  })
}

test "retries count toward each service's rate, but not toward --max-details" {
  rate = each(1, 3)
  with Peers = Services { refusals: 2 } {
    with_services(() => {
      expect run_command("{three_weeks} --rate {rate} --max-details 7").stdout == whole_report
      expect Peers.reads.size == 3 * 7
      expect Peers.kept_to_rate(rate)
    })
  }
}

test "a short budget is kept to, and the report says what it cost" {
  with_services(() => {
    run = run_command("{three_weeks} --max-details 4")
    warning = "Some vacancies may be counted twice: the wording of 2 likely duplicates wasn't read."
    expect Peers.ids_asked_for().sorted() == ["bread1", "bread2", "van1", "van2"]
    expect run.exit_code == 0 and run.stdout.contains(warning) and run.stderr.contains(warning)
  })
}

test "a withdrawn ad is a vacancy of its own, and the report says that it wasn't read" {
  with_services(() => {
    set_peer_behavior("board", Behavior { path: "/ads/bread2", response: :status(404) })
    run = run_command(three_weeks)
    expect run.exit_code == 0 and run.stdout.contains("1 likely duplicate wasn't read")
    expect run.stdout.contains(": new\n  board/bread2  ")
  })
}

test "if a service fails, it's named and no counts are printed" {
  (peer, path) = each(
    ("board", "/ads"),
    ("board", "/ads/cakes"),
    ("partner", "/listings"),
    ("partner", "/listings/bread3"),
  )
  behavior = each(
    Behavior { path, response: :status(401) },
    Behavior { path, response: :status(503) },
    Behavior { path, response: :stall },
    Behavior { path, body: "<html>" },
    Behavior { path, body: "\{}" },
  )
  with_services(() => {
    set_peer_behavior(peer, behavior)
    run = run_command(three_weeks)
    expect run.exit_code == 3 and run.stdout == ""
    expect run.stderr.contains("vacancies: can't read the {peer}: ")
  })
}

test "whatever goes wrong with the calls, the report is whole or there's none" {
  with_services(() => {
    set_peer("board", :flaky(20))
    set_peer("partner", :flaky(20))
    run = simulate(() => run_command(three_weeks))

    // It may be stopped, or the power may fail, between printing the report and exiting.
    was_killed_after_printing = run.exit_code is 137 | 143 and run.stdout != ""
    expect run.stdout
      == if run.exit_code == 0 or was_killed_after_printing { whole_report } else { "" }
  })
}

test "if the report can't be written, the exit code is 4" {
  with Peers = Services { ads: [early("a", "Registered Nurse", [banksia.nurse])] } {
    with_services(() => {
      process = start_command(november)
      process.close_output()
      expect process.wait_for_exit(1m) == 4
      expect process.stderr().contains("vacancies: output was lost")
    })
  }
}

test "wrong options and settings are refused before any call" {
  command = each(
    "--from 2026-11-04",
    "--from 2026-11-04 --to 2026-11-03",
    "--from 2026-02-30 --to 2026-11-04",
    "--from 2026-11-04 --to 9999-12-31",
    "--from 2026-11-04 --to 2026-11-04 --gap 9999999",
    "--from 2026-11-04 --to 2026-11-04 --gap -1",
    "--from 2026-11-04 --to 2026-11-04 --similarity 0",
    "--from 2026-11-04 --to 2026-11-04 --rate 0",
    "--from 2026-11-04 --to 2026-11-04 --read-ahead",
    "--from 2026-11-04 --to 2026-11-04 --title ''",
    "--from 2026-11-04 --to 2026-11-04 --title ' / '",
    "PARTNER_TOKEN= --from 2026-11-04 --to 2026-11-04",
  )
  with_services(() => {
    since = checkpoint()
    expect run_command(command).exit_code == 2 and since.outgoing_calls("GET").is_empty()
  })
}
