// Chooses the ads to spend detail requests on.
import ./likely { Pair }
import ./summaries { Summary }
import ./titles { Title }
import ./words

// One would do, unless it has been withdrawn or uses another of the advertiser's templates.
const stock_samples_per_ad = 2

// Returns the positions of the ads to read: the likely duplicates, and the samples that show their
// advertisers' stock. If there's a limit, a pair is taken with its samples or not at all, so that a
// short budget can't leave stock in two ads that are then compared.
pub fn choose(ads: [Summary], likely_pairs: [Pair], max_details: Size?) -> Set<Size> {
  claim if max_details is some(limit) { result.size <= limit }

  // With no limit, no likely duplicate is left out.
  claim if max_details is none {
    every pair in likely_pairs { result.has(pair.first) and result.has(pair.second) }
  }

  samples = stock_samples(ads, likely.ads_in(likely_pairs))
  var chosen = Set<Size>()
  by_priority = likely_pairs.sorted_by(pair => priority(ads, pair))
  for at, pair in by_priority {
    invariant if max_details is none {
      every done in by_priority[..at] { chosen.has(done.first) and chosen.has(done.second) }
    }

    needed = samples[pair.first] + samples[pair.second] + [pair.first, pair.second]
    prove needed[needed.size - 2] == pair.first and needed[needed.size - 1] == pair.second
    extra = Set.of(needed.filter(ad => not chosen.has(ad)))
    if max_details is some(limit) and chosen.size + extra.size > limit { continue }

    chosen.add_all(extra)
  }

  chosen
}

// Pairs that are alike in both title and teaser go first. Then the latest do, since the earliest
// ads are from before the weeks that are counted.
fn priority(ads: [Summary], pair: Pair) -> (Bool, Int, Int, Int) {
  (a, b) = (ads[pair.first], ads[pair.second])
  is_alike_in_both = a.title.is_like(b.title) and a.has_teaser_like(b)
  latest = max(a.posted.day_number(), b.posted.day_number())
  (not is_alike_in_both, -latest, pair.first, pair.second)
}

// For each likely duplicate, returns some of its advertiser's ads that seem to be for other jobs.
// Other likely duplicates are preferred, because they may be read anyway, and then the latest ads.
fn stock_samples(ads: [Summary], likely_ads: Set<Size>) -> Map<Size, List<Size>> {
  var positions = List<Size>.filled_by(ads.size, ad => ad)
  positions.sort_by(ad => (not likely_ads.has(ad), -ads[ad].posted.day_number()))
  by_advertiser = positions.group_by(ad => ads[ad].advertiser)
  Map.of(
    likely_ads.keys(),
    ad => (ad, samples_for(ads[ad].title, by_advertiser[ads[ad].advertiser], ads)),
  )
}

// Unrelated titles are best. An advertiser may have the same word in all of its titles, so failing
// those, this takes one ad for each of the titles that share the fewest words.
fn samples_for(title: Title, candidates: [Size], ads: [Summary]) -> List<Size> {
  var samples = List<Size>()
  for other in candidates {
    if ads[other].title.is_unrelated_to(title) { samples.push(other) }
    if samples.size == stock_samples_per_ad { return samples }
  }

  while samples.size < stock_samples_per_ad {
    untried = candidates.filter(other => {
      ads[other].title != title and not samples.any(sample => ads[sample].title == ads[other].title)
    })

    samples.push(
      untried.min_by(other => words.count_shared(title.words, ads[other].title.words)) else break
    )
  }

  samples
}
