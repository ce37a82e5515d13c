// vacancies --from DATE --to DATE
//
// Reads job ads from the board and the partner, groups those that are for one opening, and prints
// how many vacancies were new and continuing in each week.
import cli
import io
import system
import time
import ./ads { Key }
import ./budget
import ./journal { Problem }
import ./json_report
import ./known { Known }
import ./matching { Threshold }
import ./occupation { Occupation }
import ./report { Report }
import ./rounds { Findings, Rounds }
import ./selection { Selection }
import ./service { Rate, Service }
import ./sources { Sources, Unavailable }
import ./store { Store }
import ./summaries { Gap }
import ./survey { Survey }
import ./warnings
import ./weeks { Period }

// Counts the real vacancies behind the ads on two job boards. BOARD_URL, BOARD_TOKEN, PARTNER_URL
// and PARTNER_TOKEN say how to reach them.
data Options {
  from: time.Date,  // a day in the first week to count
  to: time.Date,  // a day in the last week to count
  title: Text?,  // count only the ads whose titles have all of these words
  gap: Gap = 30,  // the most days from an ad's last day to its repost
  similarity: Threshold = matching.default_threshold,  // the percentage of wording that must match
  rate: Rate = 60,  // the most detail requests in a minute, to each service
  max_details: Size?,  // the most ads to read in full
  store: cli.File?,  // a folder that remembers ads from one run to the next
  read_ahead: Bool,  // spend what's left of --max-details on other ads, for later runs
  json: Bool,  // print JSON in place of tables
}
  where from <= to, "--from is after --to",
    store is not none or not read_ahead, "--read-ahead needs --store",
    not (title is some(text) and Occupation.of(text).words.is_empty()),
    "--title needs a letter or a digit"

Options is cli.Cli { title as "--title WORDS", store as "--store DIR" }

fn Options.occupation(self) -> Occupation { Occupation.of(@title else "") }

// The ways that a run can fail. Each one holds the message for the user.
type Failure =
  | bad_setting(LogLine)
  | service_failed(LogLine)
  | output_lost(LogLine)
  | store_failed(LogLine)

// No detail request gets around --max-details.
claim never uses Service.detail except [Sources.descriptions]

// Returns the weeks to count, and the days to ask the services for. Those begin a gap earlier, so
// that a repost in the first week can be told from a new vacancy.
fn periods(options: Options) -> (Period, Period)? {
  claim if result is some((counted, searched)) {
    counted == Period { first: options.from, last: options.to }.whole_weeks()
      and time.days_between(searched.first, counted.first) == options.gap
      and searched.last == counted.last
  }

  counted = try Period { first: options.from, last: options.to }.whole_weeks()
  (counted, Period { first: try counted.first.plus_days(-options.gap), last: counted.last })
}

// Returns the descriptions of these ads, and only asks for those that aren't settled.
fn describe(services: Sources, edit store: Store, known: Known, keys: [Key]) -> Map<Key, Text> {
  claim if succeeds {
    Sources.descriptions returned _ and Sources.descriptions never failed
  }

  claim before Sources.descriptions(_, asked, _) { asked == known.unsettled(keys) }
  claim before Sources.description(_, key) { not known.settled.has(key) }
  claim Sources.description.calls.size <= known.cost(keys)

  // It has what the services gave, or else what was saved, and nothing else.
  claim if succeeds {
    last Sources.descriptions returned given and every key: Key {
      result.get(key)
        == (given.get(key) else if keys.has(key) { known.descriptions.get(key) } else { none })
    }
  }

  to_ask_for = known.unsettled(keys)
  prove to_ask_for.size == known.cost(keys)  // This spares the prover a long search.
  var descriptions = services.descriptions(to_ask_for, edit store)
  for key in keys {
    if not descriptions.has(key) and known.descriptions.get(key) is some(text) {
      descriptions[key] = text
    }
  }

  descriptions
}

// Reads each round's ads, until there are no more.
fn read_in_full(
  services: Sources,
  edit store: Store,
  known: Known,
  edit rounds: Rounds,
) -> Findings {
  proved require rounds.selection.agrees_with(rounds.survey.ads, known)
  proved require rounds.selection.spent == rounds.cost_of_round() and rounds.descriptions.is_empty()

  claim rounds.survey.is_still((old rounds).survey)
  claim rounds.min_similarity == (old rounds).min_similarity
  claim rounds.selection.max_details == (old rounds).selection.max_details
  claim rounds.selection.agrees_with(rounds.survey.ads, known)
  claim if succeeds { rounds.gave(result) }
  claim if succeeds {
    describe(keys: (old rounds).to_read()) returned _ and describe never failed
  }

  claim before describe(_, _, _, keys) { last Rounds.to_read returned keys }
  claim before Sources.description(_, key) { not known.settled.has(key) }
  claim Sources.description.calls.size <= rounds.selection.spent

  // It has the descriptions of the ads that were chosen, and nothing else.
  claim if succeeds {
    every describe(_, _, _, _) returned given {
      every key, _ in given { rounds.descriptions.has(key) }
    }
  }

  claim if succeeds {
    every key, text in rounds.descriptions {
      any describe(_, _, _, _) returned given { given.get(key) == text }
    }
  }

  loop {
    invariant Sources.description.calls.size + rounds.cost_of_round() <= rounds.selection.spent
    invariant every describe(_, _, _, _) returned given {
      every key, _ in given { rounds.descriptions.has(key) }
    }

    invariant every key, text in rounds.descriptions {
      any describe(_, _, _, _) returned given { given.get(key) == text }
    }

    answers = describe(services, edit store, known, rounds.to_read())
    if rounds.advance(answers) is some(findings) { return findings }
  }
}

// Saves answers for the ads that weren't chosen, and returns nothing that a report could use.
fn read_ahead(
  services: Sources,
  edit store: Store,
  known: Known,
  survey: Survey,
  selection: Selection,
) {
  proved require selection.agrees_with(survey.ads, known)

  claim if succeeds { Sources.descriptions never failed }
  claim before Sources.description(_, key) { not known.settled.has(key) }
  claim if selection.max_details is some(limit) {
    selection.spent + Sources.description.calls.size <= limit
  }

  _ = services.descriptions(survey.keys_of(budget.to_read_ahead(survey, selection)), edit store)
}

// Says how much there is to read, and names the odd ads.
fn announce(survey: Survey, requests: Size) {
  listed = survey.ads.count(ad => not ad.is_delisted)
  Log.line("vacancies: {listed} listed, {requests} to read in full")
  for ad in survey.ads {
    if ad.warning() is some(warning) { Log.line("vacancies: {warning}") }
  }
}

fn investigate(
  services: Sources,
  edit store: Store,
  counted: Period,
  searched: Period,
  options: Options,
) -> Report {
  // There's no report unless both services gave their lists, and every description was asked for.
  claim if succeeds {
    Sources.list(period: searched) returned _
      and Sources.descriptions returned _
      and Sources.descriptions never failed
  }

  // Each step gets its option, and all that the step before it gave.
  claim before Survey.of(all, gap, occupation) {
    gap == options.gap
      and occupation == options.occupation()
      and last Sources.list returned given
      and last Store.remember returned saved
      and all == saved.all_ads(ads.distinct(given))
  }

  claim before Rounds.new(_, _, limit, min_similarity) {
    limit == options.max_details and min_similarity == options.similarity
  }

  claim before read_in_full(_, _, _, first) {
    last Rounds.new returned given and identical(given, first)
  }

  claim before warnings.count_unread(_, descriptions) {
    any read_in_full(_, _, _, finished) returned _ {
      identical(finished.descriptions, descriptions)
    }
  }

  claim before Occupation.vacancies_among(occupation, all) {
    occupation == options.occupation()
      and last read_in_full returned given
      and all == given.vacancies
  }

  claim before Occupation.parts_of(occupation, found) {
    occupation == options.occupation()
      and last read_in_full returned given
      and found == occupation.vacancies_among(given.vacancies)
  }

  claim before warnings.count_unchecked(_, found, descriptions, quotes) {
    last Occupation.vacancies_among returned found
      and last read_in_full returned given
      and identical(given.quotes, quotes)
      and any read_in_full(_, _, _, finished) returned _ {
        identical(finished.descriptions, descriptions)
      }
  }

  claim before Report.new(period, shown, unread, unchecked) {
    period == counted
      and Occupation.parts_of returned shown
      and warnings.count_unread returned unread
      and warnings.count_unchecked returned unchecked
  }

  // Nothing is saved until both lists are whole.
  claim before Store.remember(_, listed, period, gap) {
    period == searched
      and gap == options.gap
      and last Sources.list returned given
      and listed == ads.distinct(given)
  }

  // An ad that's delisted, or has a good answer saved, is never asked for.
  claim before Sources.description(_, key) {
    last Store.remember returned saved and not saved.settled.has(key)
  }

  // No more ads are asked for than --max-details allows, replacements and reading ahead included.
  claim if options.max_details is some(limit) { Sources.description.calls.size <= limit }

  occupation = options.occupation()
  listed = ads.distinct(services.list(searched))
  known = store.remember(listed, searched, options.gap)
  survey = Survey.of(known.all_ads(listed), options.gap, occupation)
  var rounds = Rounds(survey, known, options.max_details, options.similarity)
  announce(rounds.survey, known.cost(rounds.to_read()))

  findings = read_in_full(services, edit store, known, edit rounds)
  if options.read_ahead {
    read_ahead(services, edit store, known, rounds.survey, rounds.selection)
  }

  found = occupation.vacancies_among(findings.vacancies)
  unread = warnings.count_unread(rounds.survey, rounds.descriptions)
  unchecked = warnings.count_unchecked(rounds.survey, found, rounds.descriptions, findings.quotes)
  Report(counted, occupation.parts_of(found), unread, unchecked)
}

fn run(options: Options) {
  claim before io.write_stdout(_) { investigate returned _ }
  claim before investigate(_, _, weeks_counted, days_searched, given) {
    given == options and periods(options) == (weeks_counted, days_searched)
  }

  (counted, searched) = periods(options)
    else fail Failure.bad_setting("the weeks and the gap must be within the years 0 to 9999")
  services = Sources.from_env(options.rate) catch e { fail Failure.bad_setting("{e}") }

  report = {
    var store = Store.open(options.store?.path())
    investigate(services, edit store, counted, searched, options)
  } catch failure {
    match failure {
      Unavailable(e) => fail Failure.service_failed("can't read the {e.source}: {e.cause}")
      Problem(problem) => {
        folder = options.store else panic("only a store has problems")
        fail Failure.store_failed("can't use the store {folder}: {problem}")
      }
    }
  }

  output = if options.json { json_report.text(report) } else { report.text() }
  io.write_stdout(output) catch e { fail Failure.output_lost("output was lost: {e}") }
  for warning in report.warnings() { Log.line("vacancies: {system.unquoted_line(warning)}") }
}

fn main() -> u8 {
  options = cli.read<Options>("vacancies") catch e { return cli.report(e) }
  run(options) catch failure {
    return match failure {
      :bad_setting(message) => io.report(2, "vacancies: {message}")
      :service_failed(message) => io.report(3, "vacancies: {message}")
      :output_lost(message) => io.report(4, "vacancies: {message}")
      :store_failed(message) => io.report(5, "vacancies: {message}")
    }
  }

  0
}
