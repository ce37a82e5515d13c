// Runs the command against the fake services, and reads its report back. A test that's about the
// printed tables, or that has to handle the process itself, calls `run_command` or `start_command`.
import json
import server/scenarios { CommandResult, Peers, run_command }
import ../ads { Ad }
import ../main { with_services }
import ./fake_services { Services }

with scenarios
with Peers = Services {}

pub const november = "--from 2026-11-02 --to 2026-11-29"
pub const first_week = "--from 2026-11-02 --to 2026-11-08"

pub const early_closing = "its closing date is too early, and is taken as the day it's posted"

// What a run printed, and the ids that it asked for, in one word.
pub data Outcome { run: CommandResult, asked: Text }

// Call this inside `with_services`. Afterward, `Peers.reads` has just this run's requests.
pub fn run_tool(options: Str = "", period: Str = november) -> Outcome {
  Peers.reads.clear()
  run = run_command("{period} --json {options}")
  Outcome { run, asked: Peers.ids_asked_for().sorted().join("") }
}

pub fn with_store(options: Str = "", period: Str = november) -> Outcome {
  run_tool("--store kept {options}", period)
}

pub fn Outcome.report(self) -> PrintedReport {
  expect @run.exit_code == 0
  json.decode<PrintedReport>(@run.stdout)
}

// Returns what's on standard error, apart from the first line's progress.
pub fn Outcome.warnings(self) -> List<Text> {
  expect @run.exit_code == 0
  @run.stderr.lines()[1..].map(line => Text(line))
}

pub data PrintedReport is json.Json {
  weeks: List<PrintedWeek>,
  unread_likely_duplicates: Int,
  ads_with_unchecked_stock: Int,
  vacancies: List<PrintedVacancy>,
}

pub data PrintedWeek { new: Int, continuing: Int, ads: Int }
pub data PrintedVacancy { ads: List<PrintedAd> }
pub data PrintedAd { id: Text, closes: Text?, delisted: Bool }

// Each vacancy is its ads' ids in one word.
pub fn PrintedReport.groups(self) -> Text {
  @vacancies.map(vacancy => vacancy.ads.map(ad => ad.id).sorted().join("")).sorted().join(" ")
}

pub fn PrintedReport.ids(self) -> List<Text> {
  @vacancies.flat_map(vacancy => vacancy.ads.map(ad => ad.id)).sorted()
}

pub fn PrintedReport.delisted(self) -> List<PrintedAd> {
  @vacancies.flat_map(vacancy => vacancy.ads.filter(ad => ad.delisted))
}

pub fn PrintedReport.new_counts(self) -> List<Int> { @weeks.map(week => week.new) }

pub fn PrintedReport.continuing_counts(self) -> List<Int> { @weeks.map(week => week.continuing) }

pub fn PrintedReport.ad_counts(self) -> List<Int> { @weeks.map(week => week.ads) }

// Expects a run on these ads to give this report for November, with no warning.
pub fn expect_report(
  ads: [(Ad, Text)],
  vacancies: [Str],
  new: [Int],
  continuing: [Int],
  options: Str = "",
) {
  with Peers = Services { ads } {
    with_services(() => {
      outcome = run_tool(options)
      report = outcome.report()
      expect outcome.warnings().is_empty()
      expect report.groups() == vacancies.join(" ")
      expect report.new_counts() == new
      expect report.continuing_counts() == continuing
    })
  }
}
