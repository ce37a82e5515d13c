// Chooses the ads to spend detail requests on. Each choice is of ads that aren't in the selection
// yet, by their positions in the survey, and fits in what's left of --max-details.
import ./collections { count_shared, positions_where }
import ./likely { Pair }
import ./selection { Selection }
import ./summaries { Summary }
import ./survey { Survey }
import ./titles { Title }

// One would do, unless it has been withdrawn or uses another of the advertiser's templates.
const stock_samples_per_ad = 2

// This includes the withdrawn ones.
const max_samples_per_ad = 6

// Returns the likely duplicates that are needed, and the samples that show their advertisers'
// stock. If there's a limit, a pair is taken with its samples or not at all, so that a short budget
// can't leave stock in two ads that are then compared. A pair of `unaffected` ads is skipped.
pub fn duplicates(
  survey: Survey,
  selection: Selection,
  unaffected: Set<Size> = Set(),
) -> List<Size> {
  claim selection.can_afford(result)

  // With no limit, no likely duplicate is left out.
  claim if selection.max_details is none {
    every pair in survey.needed_pairs() {
      pair.is_among(unaffected) or is_covered(pair, selection.chosen, result)
    }
  }

  needed_pairs = survey.needed_pairs()
  open = needed_pairs.filter(pair => not pair.is_among(unaffected))
  samples = stock_samples(likely.ads_in(open).keys(), survey, needed_pairs, selection)
  other_duplicates = survey.other_duplicates()
  by_priority = open.sorted_by(pair => priority(survey.summaries, pair, other_duplicates))
  with_samples(by_priority, samples, selection)
}

// Takes each pair in turn, with its `samples`, if there's room for all of them.
fn with_samples(pairs: [Pair], samples: Map<Size, List<Size>>, selection: Selection) -> List<Size> {
  claim selection.can_afford(result)
  claim if selection.max_details is none {
    every pair in pairs { is_covered(pair, selection.chosen, result) }
  }

  var found = List<Size>(), chosen = copy selection.chosen, spent = 0
  for at, pair in pairs {
    invariant spent == selection.cost(found) and selection.can_afford(found)
    invariant every ad in chosen { selection.chosen.has(ad) or found.has(ad) }
    invariant if selection.max_details is none {
      every done in pairs[..at] { done.is_among(chosen) }
    }

    needed = samples[pair.first] + samples[pair.second] + [pair.first, pair.second]
    prove needed[needed.size - 2] == pair.first and needed[needed.size - 1] == pair.second
    extra = Set.of(needed.filter(ad => not chosen.has(ad))).keys()
    cost = selection.cost(extra)
    if selection.room() is some(room) and spent + cost > room { continue }

    chosen.extend(extra)
    prove every ad in needed { chosen.has(ad) }
    found.append(extra)
    spent += cost
  }

  found
}

// True if each of the pair's ads was chosen either earlier or now.
spec fn is_covered(pair: Pair, earlier: Set<Size>, now: [Size]) -> Bool {
  (earlier.has(pair.first) or now.has(pair.first))
    and (earlier.has(pair.second) or now.has(pair.second))
}

// Pairs with another occupation's ad go last. Otherwise those that are alike in both title and
// teaser go first. Then the latest do, since the earliest ads are from before the weeks that are
// counted.
fn priority(
  ads: [Summary],
  pair: Pair,
  other_duplicates: Set<Size>,
) -> (Bool, Bool, Int, Int, Int) {
  (a, b) = (ads[pair.first], ads[pair.second])
  is_alike_in_both = a.title.is_like(b.title) and a.has_teaser_like(b)
  latest = max(a.posted.day_number(), b.posted.day_number())
  has_other = other_duplicates.has(pair.first) or other_duplicates.has(pair.second)
  (has_other, not is_alike_in_both, -latest, pair.first, pair.second)
}

// Returns the ads to read in place of samples that were withdrawn, apart from `unaffected` ones.
// Those for the ads that were chosen first come first.
pub fn replacements(
  survey: Survey,
  selection: Selection,
  unaffected: Set<Size> = Set(),
) -> List<Size> {
  claim selection.can_afford(result)

  ads = survey.summaries
  advertisers = Set.of(selection.withdrawn.difference(unaffected).map(ad => ads[ad].advertiser))
  if advertisers.is_empty() { return [] }

  open = survey.needed_pairs().filter(pair => not pair.is_among(unaffected))
  candidates = candidates_by_advertiser(advertisers, survey, open, selection)
  compared = likely.ads_in(open.filter(pair => pair.is_among(selection.chosen)))
  var wanted = Set<Size>()
  for ad in selection.chosen {
    if not (compared.has(ad) and advertisers.has(ads[ad].advertiser)) { continue }

    wanted.extend(next_samples(ads[ad].title, candidates[ads[ad].advertiser], ads, selection))
  }

  selection.affordable(wanted.keys())
}

// Retraces the samples that have been chosen for an ad, and returns the next ones.
fn next_samples(
  title: Title,
  candidates: [Size],
  ads: [Summary],
  selection: Selection,
) -> List<Size> {
  var samples = samples_for(title, candidates, ads)

  // The budget left its pairs out.
  if not samples.all(ad => selection.chosen.has(ad)) { return [] }

  while samples.size < max_samples_per_ad {
    kept = samples.filter(ad => not selection.withdrawn.has(ad))
    if kept.size == stock_samples_per_ad { break }

    refilled = samples_for(title, candidates.filter(ad => not samples.has(ad)), ads, kept)
    next = refilled[kept.size..].first_items(max_samples_per_ad - samples.size)
    unchosen = next.filter(ad => not selection.chosen.has(ad))
    if next.is_empty() or not unchosen.is_empty() { return unchosen }

    samples.extend(next)
  }

  []
}

// Returns the ads that would show the stock of these advertisers, which others quote. Each needs
// one of its ads, and that ad's usual samples. Any that have been read already serve first.
pub fn quoted_samples(survey: Survey, selection: Selection, quoted: Set<Text>) -> List<Size> {
  claim selection.can_afford(result)

  (ads, chosen) = (survey.summaries, selection.chosen)
  candidates = candidates_by_advertiser(quoted, survey, survey.needed_pairs(), selection)
  var wanted = List<Size>()
  for advertiser in quoted {
    own = candidates[advertiser]
    left = own.filter(ad => not selection.withdrawn.has(ad)).sorted_by(ad => not chosen.has(ad))
    first = left.first() else continue
    samples = samples_for(ads[first].title, left, ads)
    if samples.is_empty() { continue }

    most = max(max_samples_per_ad - own.count(ad => chosen.has(ad)), 0)
    wanted.extend(([first] + samples).filter(ad => not chosen.has(ad)).first_items(most))
  }

  selection.affordable(wanted)
}

// Returns the occupation's other ads that have no answer, with the latest first.
pub fn to_read_ahead(survey: Survey, selection: Selection) -> List<Size> {
  claim if selection.max_details is some(limit) { selection.spent + result.size <= limit }
  claim every ad in result {
    not selection.settled.has(ad) and not selection.chosen.has(ad)
  }

  claim every ad in result {
    ad < survey.ads.size and survey.occupation.covers(survey.ads[ad])
  }

  claim if selection.max_details is none {
    every at, ad in survey.ads {
      if survey.occupation.covers(ad) {
        selection.settled.has(at) or selection.chosen.has(at) or result.has(at)
      }
    }
  }

  ads = survey.ads
  var others = positions_where(ads, ad => survey.occupation.covers(ad))
    .keys()
    .filter(ad => not (selection.settled.has(ad) or selection.chosen.has(ad)))
  others.sort_by(ad => (-ads[ad].posted.day_number(), ads[ad].key.order()))
  if selection.room() is some(room) { others.truncate(room) }
  others
}

// For each of these ads, returns some of its advertiser's ads that seem to be for other jobs.
fn stock_samples(
  to_check: [Size],
  survey: Survey,
  needed_pairs: [Pair],
  selection: Selection,
) -> Map<Size, List<Size>> {
  ads = survey.summaries
  advertisers = Set.of(to_check.map(ad => ads[ad].advertiser))
  candidates = candidates_by_advertiser(advertisers, survey, needed_pairs, selection)
  Map.of(to_check, ad => (ad, samples_for(ads[ad].title, candidates[ads[ad].advertiser], ads)))
}

// Returns the ads that could be samples, best first. Those in the needed pairs may be read anyway,
// so they lead. Then other occupations' duplicates go last, and otherwise the latest go first.
fn candidates_by_advertiser(
  advertisers: Set<Text>,
  survey: Survey,
  needed_pairs: [Pair],
  selection: Selection,
) -> Map<Text, List<Size>> {
  ads = survey.summaries
  var is_needed = List.filled(ads.size, false)
  for pair in needed_pairs {
    is_needed[pair.first] = true
    is_needed[pair.second] = true
  }

  other_duplicates = survey.other_duplicates()
  var positions = positions_where(ads, ad => advertisers.has(ad.advertiser)).keys()
  positions.sort_by(
    ad => (not is_needed[ad], other_duplicates.has(ad), -ads[ad].posted.day_number())
  )
  var candidates = positions.group_by(ad => ads[ad].advertiser)
  for _, edit own in candidates { own.retain(ad => not selection.lost.has(ad)) }
  candidates
}

// Returns the samples that are `kept`, and enough of the candidates to make up their number.
//
// Unrelated titles are best. An advertiser may have the same word in all of its titles, so failing
// those, this takes one ad for each of the titles that share the fewest words.
fn samples_for(title: Title, candidates: [Size], ads: [Summary], kept: [Size] = []) -> List<Size> {
  require kept.size < stock_samples_per_ad

  var samples = copy kept
  for other in candidates {
    if ads[other].title.is_unrelated_to(title) { samples.push(other) }
    if samples.size == stock_samples_per_ad { return samples }
  }

  while samples.size < stock_samples_per_ad {
    with_new_titles = candidates.filter(other => {
      ads[other].title != title and not samples.any(sample => ads[sample].title == ads[other].title)
    })

    samples.push(
      with_new_titles.min_by(other => count_shared(title.words, ads[other].title.words)) else break
    )
  }

  samples
}
