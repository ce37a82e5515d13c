// vacancies --from DATE --to DATE
//
// Reads job ads from the board and the partner, groups those that are for one opening, and prints
// how many vacancies were new and continuing in each week.
import cli
import io
import system
import time
import ./ads { Key }
import ./budget
import ./corpus { Corpus }
import ./journal { Problem }
import ./json_report
import ./known { Known }
import ./matching { Threshold }
import ./occupation { Occupation }
import ./originals
import ./quotes { Quote }
import ./report { Report }
import ./selection { Selection }
import ./service { Rate, Service }
import ./sources { Sources, Unavailable }
import ./store { Store }
import ./summaries { Gap }
import ./survey { Survey }
import ./vacancies
import ./warnings
import ./weeks { Period, Vacancy }

// Counts the real vacancies behind the ads on two job boards. BOARD_URL, BOARD_TOKEN, PARTNER_URL
// and PARTNER_TOKEN say how to reach them.
data Options {
  from: time.Date,  // a day in the first week to count
  to: time.Date,  // a day in the last week to count
  title: Text?,  // count only the ads whose titles have all of these words
  gap: Gap = 30,  // the most days from an ad's last day to its repost
  similarity: Threshold = matching.default_threshold,  // the percentage of wording that must match
  rate: Rate = 60,  // the most detail requests in a minute, to each service
  max_details: Size?,  // the most ads to read in full
  store: cli.File?,  // a folder that remembers ads from one run to the next
  read_ahead: Bool,  // spend what's left of --max-details on other ads, for later runs
  json: Bool,  // print JSON in place of tables
}
  where from <= to, "--from is after --to",
    store is not none or not read_ahead, "--read-ahead needs --store",
    not (title is some(text) and Occupation.of(text).words.is_empty()),
    "--title needs a letter or a digit"

Options is cli.Cli { title as "--title WORDS", store as "--store DIR" }

fn Options.occupation(self) -> Occupation { Occupation.of(@title else "") }

// The ways that a run can fail. Each one holds the message for the user.
type Failure =
  | bad_setting(LogLine)
  | service_failed(LogLine)
  | output_lost(LogLine)
  | store_failed(LogLine)

// No detail request gets around --max-details.
claim never uses Service.detail except [Sources.descriptions]

// Returns the weeks to count, and the days to ask the services for. Those begin a gap earlier, so
// that a repost in the first week can be told from a new vacancy.
fn periods(options: Options) -> (Period, Period)? {
  claim if result is some((counted, searched)) {
    counted == Period { first: options.from, last: options.to }.whole_weeks()
      and time.days_between(searched.first, counted.first) == options.gap
      and searched.last == counted.last
  }

  counted = try Period { first: options.from, last: options.to }.whole_weeks()
  (counted, Period { first: try counted.first.plus_days(-options.gap), last: counted.last })
}

// Returns the descriptions of these ads, and only asks for those that aren't settled.
fn describe(services: Sources, edit store: Store, known: Known, keys: [Key]) -> Map<Key, Text> {
  claim if succeeds {
    Sources.descriptions returned _ and Sources.descriptions never failed
  }

  claim before Sources.descriptions(_, asked, _) { asked == known.unsettled(keys) }
  claim before Sources.description(_, key) { not known.settled.has(key) }
  claim Sources.description.calls.size <= known.cost(keys)

  // It has what the services gave, or else what was saved, and nothing else.
  claim if succeeds {
    last Sources.descriptions returned given and every key: Key {
      result.get(key)
        == (given.get(key) else if keys.has(key) { known.descriptions.get(key) } else { none })
    }
  }

  to_ask_for = known.unsettled(keys)
  prove to_ask_for.size == known.cost(keys)  // This spares the prover a long search.
  var descriptions = services.descriptions(to_ask_for, edit store)
  for key in keys {
    if not descriptions.has(key) and known.descriptions.get(key) is some(text) {
      descriptions[key] = text
    }
  }

  descriptions
}

// The ads that were chosen, their descriptions, and what those show.
data Findings { descriptions: Map<Key, Text>, vacancies: List<Vacancy>, quotes: Set<Quote> }

// Reads the wanted ads, and then those that replace withdrawn stock samples, any earlier originals
// that come to light, and samples of the advertisers that matching ads quote.
fn read_in_full(
  services: Sources,
  edit store: Store,
  edit listed: Survey,
  known: Known,
  edit selection: Selection,
  wanted: [Size],
  min_similarity: Threshold,
) -> Findings {
  claim listed.ads == (old listed).ads
  claim if succeeds {
    describe(keys: (old listed).keys_of(wanted)) returned _ and describe never failed
  }

  claim before describe(_, _, _, keys) {
    last Survey.keys_of(_, round) returned keys
      and (round == wanted
        or budget.replacements returned round
        or budget.duplicates returned round
        or budget.quoted_samples returned round)
  }

  claim before Sources.description(_, key) { not known.settled.has(key) }
  claim if selection.max_details is some(limit) { Sources.description.calls.size <= limit }

  claim if succeeds { Sources.description.calls.size <= selection.spent }

  // It has the descriptions of the ads that were chosen, and nothing else.
  claim if succeeds {
    every describe(_, _, _, _) returned given {
      every key, _ in given { result.descriptions.has(key) }
    }
  }

  claim if succeeds {
    every key, text in result.descriptions {
      any describe(_, _, _, _) returned given { given.get(key) == text }
    }
  }

  // The vacancies and the quotes come from all of those.
  claim if succeeds {
    last vacancies.group(_, compared, least) returned groups
      and compared.has_all_of(listed, result.descriptions)
      and least == min_similarity
      and groups.vacancies == result.vacancies
      and last quotes.find(_, joins, _) returned found
      and joins == groups.joins
      and identical(found, result.quotes)
  }

  var descriptions = Map<Key, Text>(), read_ads = Corpus(), more = copy wanted, news = List<Size>()
  loop {
    invariant Sources.description.calls.size <= selection.spent
    invariant read_ads.has_some_of(listed, descriptions)
    invariant every describe(_, _, _, _) returned given {
      every key, _ in given { descriptions.has(key) }
    }

    invariant every key, text in descriptions {
      any describe(_, _, _, _) returned given { given.get(key) == text }
    }

    selection.add(more)
    add_new(edit descriptions, describe(services, edit store, known, listed.keys_of(more)))
    selection.note_withdrawn(more.filter(ad => not descriptions.has(listed.ads[ad].key)))
    news.extend(more)

    more = budget.replacements(listed, selection, listed.unaffected_by(news))
    news.clear()
    if more.is_empty() {
      changed = read_ads.catch_up(listed, descriptions)
      news = originals.step_back(edit listed, read_ads, changed, min_similarity)
      if not news.is_empty() {
        more = budget.duplicates(listed, selection, listed.unaffected_by(news))
      } else {
        groups = vacancies.group(listed, read_ads, min_similarity)
        found = quotes.find(listed, groups.joins, descriptions)
        more =
          budget.quoted_samples(listed, selection, Set.of(found.map(quote => quote.advertiser)))
        if more.is_empty() {
          return Findings { descriptions, vacancies: groups.vacancies, quotes: found }
        }
      }
    }
  }
}

fn add_new(edit descriptions: Map<Key, Text>, more: Map<Key, Text>) {
  claim every key: Key {
    descriptions.get(key) == ((old descriptions).get(key) else more.get(key))
  }

  for key, text in more {
    if not descriptions.has(key) { descriptions[key] = text }
  }
}

// Saves answers for the ads that weren't chosen, and returns nothing that a report could use.
fn read_ahead(
  services: Sources,
  edit store: Store,
  listed: Survey,
  known: Known,
  selection: Selection,
) {
  proved require selection.agrees_with(listed.ads, known)

  claim if succeeds { Sources.descriptions never failed }
  claim before Sources.description(_, key) { not known.settled.has(key) }
  claim if selection.max_details is some(limit) {
    selection.spent + Sources.description.calls.size <= limit
  }

  _ = describe(services, edit store, known, listed.keys_of(budget.to_read_ahead(listed, selection)))
}

fn investigate(
  services: Sources,
  edit store: Store,
  counted: Period,
  searched: Period,
  options: Options,
) -> Report {
  // There's no report unless both services gave their lists, and every description was asked for.
  claim if succeeds {
    Sources.list(period: searched) returned _
      and Sources.descriptions returned _
      and Sources.descriptions never failed
  }

  // Each step gets its option, and all that the step before it gave.
  claim before Survey.of(all, gap, asked_for) {
    gap == options.gap
      and asked_for == options.occupation()
      and last Sources.list returned given
      and last Store.remember returned saved
      and all == saved.all_ads(ads.distinct(given))
  }

  claim before Selection.new(_, _, limit) { limit == options.max_details }
  claim before read_in_full(_, _, _, _, _, first, min_similarity) {
    min_similarity == options.similarity
      and last budget.duplicates(_, earlier, skipped) returned first
      and earlier.chosen.is_empty()
      and skipped.is_empty()
  }

  claim before warnings.count_unread(_, texts) {
    last read_in_full returned given and identical(given.descriptions, texts)
  }

  claim before Occupation.vacancies_among(asked_for, all) {
    asked_for == options.occupation()
      and last read_in_full returned given
      and all == given.vacancies
  }

  claim before Occupation.parts_of(asked_for, found) {
    asked_for == options.occupation()
      and last read_in_full returned given
      and found == asked_for.vacancies_among(given.vacancies)
  }

  claim before warnings.count_unchecked(_, found, texts, quotes) {
    last Occupation.vacancies_among returned found
      and last read_in_full returned given
      and identical(given.descriptions, texts)
      and identical(given.quotes, quotes)
  }

  claim before Report.new(period, shown, unread, unchecked) {
    period == counted
      and Occupation.parts_of returned shown
      and warnings.count_unread returned unread
      and warnings.count_unchecked returned unchecked
  }

  // Nothing is saved until both lists are whole.
  claim before Store.remember(_, up, period, gap) {
    period == searched
      and gap == options.gap
      and last Sources.list returned given
      and up == ads.distinct(given)
  }

  // An ad that's delisted, or has a good answer saved, is never asked for.
  claim before Sources.description(_, key) {
    last Store.remember returned saved and not saved.settled.has(key)
  }

  // No more ads are asked for than --max-details allows, replacements and reading ahead included.
  claim if options.max_details is some(limit) { Sources.description.calls.size <= limit }

  occupation = options.occupation()
  up = ads.distinct(services.list(searched))
  known = store.remember(up, searched, options.gap)
  var listed = Survey.of(known.all_ads(up), options.gap, occupation)
  var selection = Selection(listed.ads, known, options.max_details)
  wanted = budget.duplicates(listed, selection)
  still_listed = listed.ads.count(ad => not ad.is_delisted)
  Log.line("vacancies: {still_listed} listed, {selection.cost(wanted)} to read in full")
  for ad in listed.ads {
    if ad.warning() is some(warning) { Log.line("vacancies: {warning}") }
  }

  Findings { descriptions, vacancies, quotes } = read_in_full(
    services,
    edit store,
    edit listed,
    known,
    edit selection,
    wanted,
    options.similarity,
  )
  if options.read_ahead { read_ahead(services, edit store, listed, known, selection) }

  found = occupation.vacancies_among(vacancies)
  unchecked = warnings.count_unchecked(listed, found, descriptions, quotes)
  Report(
    counted,
    occupation.parts_of(found),
    warnings.count_unread(listed, descriptions),
    unchecked,
  )
}

fn run(options: Options) {
  claim before io.write_stdout(_) { investigate returned _ }
  claim before investigate(_, _, weeks_counted, days_searched, given) {
    given == options and periods(options) == (weeks_counted, days_searched)
  }

  (counted, searched) = periods(options)
    else fail Failure.bad_setting("the weeks and the gap must be within the years 0 to 9999")
  services = Sources.from_env(options.rate) catch e { fail Failure.bad_setting("{e}") }

  findings = {
    var store = Store.open(options.store?.path())
    investigate(services, edit store, counted, searched, options)
  } catch failure {
    match failure {
      Unavailable(e) => fail Failure.service_failed("can't read the {e.source}: {e.cause}")
      Problem(problem) => {
        folder = options.store else panic("only a store has problems")
        fail Failure.store_failed("can't use the store {folder}: {problem}")
      }
    }
  }

  output = if options.json { json_report.text(findings) } else { findings.text() }
  io.write_stdout(output) catch e { fail Failure.output_lost("output was lost: {e}") }
  for warning in findings.warnings() { Log.line("vacancies: {system.unquoted_line(warning)}") }
}

fn main() -> u8 {
  options = cli.read<Options>("vacancies") catch e { return cli.report(e) }
  run(options) catch failure {
    return match failure {
      :bad_setting(message) => io.report(2, "vacancies: {message}")
      :service_failed(message) => io.report(3, "vacancies: {message}")
      :output_lost(message) => io.report(4, "vacancies: {message}")
      :store_failed(message) => io.report(5, "vacancies: {message}")
    }
  }

  0
}
