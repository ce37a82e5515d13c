// Chooses the ads to spend detail requests on.
import ./collections { count_shared }
import ./likely { Pair }
import ./summaries { Summary }
import ./titles { Title }

// One would do, unless it has been withdrawn or uses another of the advertiser's templates.
const stock_samples_per_ad = 2

// This includes the withdrawn ones.
const max_samples_tried = 6

// Returns the positions of the ads to read: the likely duplicates, and the samples that show their
// advertisers' stock. If there's a limit, a pair is taken with its samples or not at all, so that a
// short budget can't leave stock in two ads that are then compared. The `free` ads need no
// request, so they don't count toward the limit. The `lost` ones can't serve as samples. The
// `unwanted` ones go last, both in pairs and as samples. A pair of `unaffected` ads is skipped.
pub fn choose(
  ads: [Summary],
  likely_pairs: [Pair],
  max_details: Size?,
  free: Set<Size> = Set(),
  lost: Set<Size> = Set(),
  unwanted: Set<Size> = Set(),
  unaffected: Set<Size> = Set(),
) -> Set<Size> {
  claim if max_details is some(limit) { result.keys().count(ad => not free.has(ad)) <= limit }

  // With no limit, no likely duplicate is left out.
  claim if max_details is none {
    every pair in likely_pairs { pair.is_among(result) or pair.is_among(unaffected) }
  }

  open = likely_pairs.filter(pair => not pair.is_among(unaffected))
  samples = stock_samples(likely.ads_in(open).keys(), ads, likely_pairs, lost, unwanted)
  var chosen = Set<Size>(), spent = 0
  by_priority = open.sorted_by(pair => priority(ads, pair, unwanted))
  for at, pair in by_priority {
    invariant spent == chosen.keys().count(ad => not free.has(ad)) <= (max_details else spent)
    invariant if max_details is none {
      every done in by_priority[..at] { chosen.has(done.first) and chosen.has(done.second) }
    }

    needed = samples[pair.first] + samples[pair.second] + [pair.first, pair.second]
    prove needed[needed.size - 2] == pair.first and needed[needed.size - 1] == pair.second
    extra = Set.of(needed.filter(ad => not chosen.has(ad))).keys()
    cost = extra.count(ad => not free.has(ad))
    if max_details is some(limit) and spent + cost > limit { continue }

    spec before = chosen.keys()
    for done, ad in extra {
      invariant chosen.keys() == before + extra[..done]
      invariant every each in before + extra[..done] { chosen.has(each) }

      chosen.add(ad)
    }

    prove every ad in needed { chosen.has(ad) }
    spent += cost
  }

  chosen
}

// Pairs that are alike in both title and teaser go first. Then the latest do, since the earliest
// ads are from before the weeks that are counted.
fn priority(ads: [Summary], pair: Pair, unwanted: Set<Size>) -> (Bool, Bool, Int, Int, Int) {
  (a, b) = (ads[pair.first], ads[pair.second])
  is_alike_in_both = a.title.is_like(b.title) and a.has_teaser_like(b)
  latest = max(a.posted.day_number(), b.posted.day_number())
  is_unwanted = unwanted.has(pair.first) or unwanted.has(pair.second)
  (is_unwanted, not is_alike_in_both, -latest, pair.first, pair.second)
}

// Returns the ads to ask for next, in place of samples that were withdrawn. Those for the ads that
// were chosen first come first.
pub fn replacements(
  ads: [Summary],
  likely_pairs: [Pair],
  asked: Set<Size>,
  withdrawn: Set<Size>,
  lost: Set<Size> = Set(),
  unwanted: Set<Size> = Set(),
) -> Set<Size> {
  var wanted = Set<Size>()
  if withdrawn.is_empty() { return wanted }

  affected = Set.of(withdrawn.map(ad => ads[ad].advertiser))
  candidates = candidates_by_advertiser(affected, ads, likely_pairs, lost, unwanted)
  chosen =
    likely.ads_in(likely_pairs.filter(pair => asked.has(pair.first) and asked.has(pair.second)))
  for ad in asked {
    if not (chosen.has(ad) and affected.has(ads[ad].advertiser)) { continue }

    wanted.extend(
      next_samples(ads[ad].title, candidates[ads[ad].advertiser], ads, asked, withdrawn)
    )
  }

  wanted
}

// Retraces the samples that have been tried for an ad, and returns the next ones.
fn next_samples(
  title: Title,
  candidates: [Size],
  ads: [Summary],
  asked: Set<Size>,
  withdrawn: Set<Size>,
) -> List<Size> {
  var tried = samples_for(title, candidates, ads)
  if not tried.all(ad => asked.has(ad)) { return [] }  // The budget left this ad's pairs out.

  while tried.size < max_samples_tried {
    kept = tried.filter(ad => not withdrawn.has(ad))
    if kept.size == stock_samples_per_ad { break }

    refilled = samples_for(title, candidates.filter(ad => not tried.has(ad)), ads, kept)
    next = refilled[kept.size..].first_items(max_samples_tried - tried.size)
    unasked = next.filter(ad => not asked.has(ad))
    if next.is_empty() or not unasked.is_empty() { return unasked }

    tried.extend(next)
  }

  []
}

// Returns the ads to ask for next, to show the stock of advertisers that others quote. Each needs
// one of its ads, and that ad's usual samples. Any that have been read already serve first.
pub fn quoted_samples(
  ads: [Summary],
  likely_pairs: [Pair],
  quoted: Set<Text>,
  asked: Set<Size>,
  withdrawn: Set<Size>,
  lost: Set<Size>,
  unwanted: Set<Size>,
) -> List<Size> {
  candidates = candidates_by_advertiser(quoted, ads, likely_pairs, lost, unwanted)
  var wanted = List<Size>()
  for advertiser in quoted {
    own = candidates[advertiser]
    left = own.filter(ad => not withdrawn.has(ad)).sorted_by(ad => not asked.has(ad))
    first = left.first() else continue
    samples = samples_for(ads[first].title, left, ads)
    if samples.is_empty() { continue }

    tries_left = max(max_samples_tried - own.count(ad => asked.has(ad)), 0)
    wanted.extend(([first] + samples).filter(ad => not asked.has(ad)).first_items(tries_left))
  }

  wanted
}

// For each of these ads, returns some of its advertiser's ads that seem to be for other jobs.
fn stock_samples(
  to_check: [Size],
  ads: [Summary],
  likely_pairs: [Pair],
  lost: Set<Size>,
  unwanted: Set<Size>,
) -> Map<Size, List<Size>> {
  advertisers = Set.of(to_check.map(ad => ads[ad].advertiser))
  candidates = candidates_by_advertiser(advertisers, ads, likely_pairs, lost, unwanted)
  Map.of(to_check, ad => (ad, samples_for(ads[ad].title, candidates[ads[ad].advertiser], ads)))
}

// Other likely duplicates come first, because they may be read anyway, and then the latest ads that
// aren't `unwanted`.
fn candidates_by_advertiser(
  advertisers: Set<Text>,
  ads: [Summary],
  likely_pairs: [Pair],
  lost: Set<Size>,
  unwanted: Set<Size>,
) -> Map<Text, List<Size>> {
  var is_likely = List.filled(ads.size, false)
  for pair in likely_pairs {
    is_likely[pair.first] = true
    is_likely[pair.second] = true
  }

  var positions = List<Size>.filled_by(ads.size, ad => ad)
  positions.retain(ad => advertisers.has(ads[ad].advertiser))
  positions.sort_by(ad => (not is_likely[ad], unwanted.has(ad), -ads[ad].posted.day_number()))
  var candidates = positions.group_by(ad => ads[ad].advertiser)
  for _, edit own in candidates { own.retain(ad => not lost.has(ad)) }
  candidates
}

// Returns the samples that are `kept`, and enough of the candidates to make up their number.
//
// Unrelated titles are best. An advertiser may have the same word in all of its titles, so failing
// those, this takes one ad for each of the titles that share the fewest words.
fn samples_for(title: Title, candidates: [Size], ads: [Summary], kept: [Size] = []) -> List<Size> {
  require kept.size < stock_samples_per_ad

  var samples = copy kept
  for other in candidates {
    if ads[other].title.is_unrelated_to(title) { samples.push(other) }
    if samples.size == stock_samples_per_ad { return samples }
  }

  while samples.size < stock_samples_per_ad {
    untried = candidates.filter(other => {
      ads[other].title != title and not samples.any(sample => ads[sample].title == ads[other].title)
    })

    samples.push(
      untried.min_by(other => count_shared(title.words, ads[other].title.words)) else break
    )
  }

  samples
}
