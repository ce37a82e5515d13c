// Decides which ads to read, a round at a time, until their vacancies are known. The first round
// has the likely duplicates and their stock samples. What's read can then call for more.
import ./ads { Key }
import ./budget
import ./collections { positions_where, put_all }
import ./corpus { Corpus }
import ./known { Known }
import ./likely
import ./matching { Threshold }
import ./originals
import ./quotes { Quote }
import ./selection { Selection }
import ./survey { Survey }
import ./vacancies
import ./weeks { Vacancy }

// The ads to read, and any that were brought back into the occupation to choose them.
data Round { to_read: List<Size>, brought_back: List<Size> = [] }

// The `current` round's ads are in the selection, but haven't been answered yet.
pub type Rounds {
  pub readonly survey: Survey,
  pub readonly selection: Selection,
  pub readonly min_similarity: Threshold,
  pub readonly descriptions: Map<Key, Text> = Map(),
  read_ads: Corpus = Corpus(),
  current: Round,
}
  claim @read_ads.has_some_of(@survey, @descriptions)

// What the descriptions show, once there's nothing more to read.
pub data Findings { vacancies: List<Vacancy>, quotes: Set<Quote> }

pub fn Rounds.new(
  take survey: Survey,
  known: Known,
  max_details: Size?,
  min_similarity: Threshold,
) -> Rounds {
  claim identical(result.survey, old survey) and result.descriptions.is_empty()
  claim result.selection.max_details == max_details and result.min_similarity == min_similarity
  claim result.selection.agrees_with(result.survey.ads, known)
  claim result.selection.spent == result.cost_of_round()

  // With no limit, the first round leaves out no likely duplicate that's needed.
  claim if max_details is none and result.to_read() returns keys {
    every pair in result.survey.needed_pairs() {
      keys.has(result.survey.ads[pair.first].key) and keys.has(result.survey.ads[pair.second].key)
    }
  }

  var selection = Selection(survey.ads, known, max_details)
  first = Round { to_read: budget.duplicates(survey, selection) }
  selection.add(first.to_read)
  Rounds { survey, selection, min_similarity, current: first }
}

// Returns the current round's ads, including those whose answers are saved.
pub fn Rounds.to_read(self) -> List<Key> {
  claim every known: Known {
    if @selection.agrees_with(@survey.ads, known) { known.cost(result) == @cost_of_round() }
  }

  @survey.keys_of(@current.to_read)
}

pub spec fn Rounds.cost_of_round(self) -> Int { @selection.cost(@current.to_read) }

// True if the vacancies and the quotes were found from all of the descriptions, and no others.
pub spec fn Rounds.gave(self, findings: Findings) -> Bool {
  last vacancies.group(_, compared, least) returned groups
    and compared.has_all_of(@survey, @descriptions)
    and least == @min_similarity
    and groups.vacancies == findings.vacancies
    and last quotes.find(_, joins, _) returned found
    and joins == groups.joins
    and identical(found, findings.quotes)
}

// Takes the descriptions of the current round's ads, apart from any that have none. Then it begins
// the next round, or returns the findings if no more is needed or can be afforded.
//
// The order here is the order in which the rest of --max-details is spent.
pub fn Rounds.advance(edit self, take answers: Map<Key, Text>) -> Findings? {
  claim @survey.is_still(old @survey) and @min_similarity == old @min_similarity
  claim @selection.max_details == old @selection.max_details
  claim identical(@selection.settled, old @selection.settled)
  claim @selection.spent == old @selection.spent + if result is none { @cost_of_round() } else { 0 }
  claim every key: Key {
    @descriptions.get(key) == ((old answers).get(key) else (old @descriptions).get(key))
  }

  claim if result is some(findings) { @gave(findings) }
  claim if result is none {
    next = @current.to_read
    budget.replacements returned next
      or budget.duplicates returned next
      or budget.quoted_samples returned next
  }

  @record(answers)

  next = @replace_withdrawn_samples() else @look_for_originals() else {
    findings = @findings()
    @sample_quoted_advertisers(findings.quotes) else return findings
  }

  @begin(next)
  none
}

// It takes the answers so that they're dropped here, and not held twice while the ads are grouped.
fn Rounds.record(edit self, take answers: Map<Key, Text>) {
  require not answers.any((key, _) => @descriptions.has(key))  // No ad is chosen twice.

  @selection.note_withdrawn(@current.to_read.filter(ad => not answers.has(@survey.ads[ad].key)))
  put_all(edit @descriptions, answers)
}

fn Rounds.begin(edit self, take next: Round) {
  proved require @selection.can_afford(next.to_read)

  @selection.add(next.to_read)
  @current = next
}

fn Rounds.replace_withdrawn_samples(self) -> Round? {
  unaffected = unaffected_by(@current.to_read + @current.brought_back, @survey)
  to_read = budget.replacements(@survey, @selection, unaffected)
  if to_read.is_empty() { none } else { Round { to_read } }
}

// This round may have nothing to read, and still lead to replacements for the ads it brought back.
fn Rounds.look_for_originals(edit self) -> Round? {
  changed = @read_ads.catch_up(@survey, @descriptions)
  brought_back = originals.step_back(edit @survey, @read_ads, changed, @min_similarity)
  if brought_back.is_empty() { return none }

  to_read = budget.duplicates(@survey, @selection, unaffected_by(brought_back, @survey))
  Round { to_read, brought_back }
}

fn Rounds.findings(self) -> Findings {
  groups = vacancies.group(@survey, @read_ads, @min_similarity)
  found = quotes.find(@survey, groups.joins, @descriptions)
  Findings { vacancies: groups.vacancies, quotes: found }
}

fn Rounds.sample_quoted_advertisers(self, found: Set<Quote>) -> Round? {
  quoted = Set.of(found.map(quote => quote.advertiser))
  to_read = budget.quoted_samples(@survey, @selection, quoted)
  if to_read.is_empty() { none } else { Round { to_read } }
}

// Takes the ads that have just been chosen or brought back. Returns those whose pairs and samples
// needn't be chosen again, since their advertisers have none of these, nor a likely duplicate of
// one. A long chain of reposts takes many rounds, so each has to leave most of the market alone.
fn unaffected_by(positions: [Size], survey: Survey) -> Set<Size> {
  fresh = Set.of(positions)
  pairs = survey.likely_pairs.filter(pair => fresh.has(pair.first) or fresh.has(pair.second))
  affected = Set.of(fresh.union(likely.ads_in(pairs)).map(ad => survey.summaries[ad].advertiser))
  positions_where(survey.summaries, summary => not affected.has(summary.advertiser))
}
