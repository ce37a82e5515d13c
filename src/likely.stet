// Picks out the pairs of ads whose summaries make them likely duplicates.
import graph { UnionFind }
import ./summaries { Gap, Summary }
import ./words { Run }

// Two ads, by their positions in the list of all ads.
pub data Pair { first: Size, second: Size }

pub fn Pair.is_among(self, ads: Set<Size>) -> Bool { ads.has(@first) and ads.has(@second) }

spec fn mostly_overlap<T: Key + Copy>(a: Set<T>, b: Set<T>) -> Bool {
  2 * a.keys().count(item => b.has(item)) > min(a.size, b.size)
}

// True if the ads' places, pay and dates fit, and their titles or their teasers are alike.
pub spec fn are_likely_duplicates(first: Summary, second: Summary, gap: Gap) -> Bool {
  second.could_be_one_vacancy_with(first, gap)
    and (second.title == first.title
      or mostly_overlap(second.title.words, first.title.words)
      or mostly_overlap(second.teaser, first.teaser))
}

fn is_likely(a: Summary, b: Summary, gap: Gap) -> Bool {
  claim result == are_likely_duplicates(a, b, gap)

  b.fits(a, gap) and (b.title.is_like(a.title) or b.has_teaser_like(a))
}

pub spec fn is_likely_pair(pair: Pair, ads: [Summary], gap: Gap) -> Bool {
  pair.first < pair.second < ads.size
    and are_likely_duplicates(ads[pair.first], ads[pair.second], gap)
}

// Returns each likely pair once. Comparing every two ads would be too slow, so indexes propose the
// earlier ads in the region whose title or teaser overlaps enough.
pub fn pairs(ads: [Summary], gap: Gap) -> List<Pair> {
  claim every pair: Pair { result.has(pair) == is_likely_pair(pair, ads, gap) }

  var found = List<Pair>(), titles = Index<Text> {}, teasers = Index<Run> {}
  for second, ad in ads {
    invariant titles.sizes.size == second and teasers.sizes.size == second
    invariant every done in 0..second {
      titles.has_ad(done, ads[done].region, title_items(ads[done]))
        and teasers.has_ad(done, ads[done].region, ads[done].teaser)
    }

    proposed = titles.add(ad.region, title_items(ad)) + teasers.add(ad.region, ad.teaser)
    prove every first in 0..second {
      if are_likely_duplicates(ads[first], ad, gap) { proposed.has(first) }
    } by {
      if ad.title == ads[first].title or mostly_overlap(ad.title.words, ads[first].title.words) {
        like_titles_overlap(ad, ads[first])
      }
    }

    found.append(confirmed(proposed, second, ads, gap))
  }

  found
}

// Returns the likely pairs that these earlier ads make with the ad at `second`, each once.
fn confirmed(proposed: [Size], second: Size, ads: [Summary], gap: Gap) -> List<Pair> {
  proved require second < ads.size, every first in proposed { first < second }

  claim every pair: Pair {
    result.has(pair)
      == (pair.second == second
        and proposed.has(pair.first)
        and are_likely_duplicates(ads[pair.first], ads[second], gap))
  }

  Set.of(proposed)
    .keys()
    .filter(first => is_likely(ads[first], ads[second], gap))
    .map(first => Pair { first, second })
}

// Titles that are all filler are like each other, so they're indexed under a stand-in word.
const stand_in_title: Set<Text> = Set.of([Text("")])

fn title_items(ad: Summary) -> read Set<Text> {
  if ad.title.words.is_empty() { stand_in_title } else { ad.title.words }
}

proof fn like_titles_overlap(a: Summary, b: Summary) {
  require a.title == b.title or mostly_overlap(a.title.words, b.title.words)

  claim mostly_overlap(title_items(a), title_items(b))
}

type Region = (Text, Text)

// Finds ads by the items that they have, which are words or runs. Ads are numbered as they're
// added. `shared` is only kept to save allocating it each time.
type Index<T: Key + Copy> {
  ads_by_item: Map<(Region, T), List<Size>> = Map(),
  sizes: List<Size> = [],
  shared: List<Int> = [],
}
  claim @shared.size == @sizes.size
  claim every count in @shared { count == 0 }

spec fn is_indexed<T: Key + Copy>(
  ads_by_item: Map<(Region, T), List<Size>>,
  key: (Region, T),
  ad: Int,
) -> Bool {
  ads_by_item.get(key) is some(ads) and any each in ads { each == ad }
}

spec fn Index.has_ad(self, ad: Int, region: Region, items: Set<T>) -> Bool {
  0 <= ad < @sizes.size
    and @sizes[ad] == items.size
    and every item in items { is_indexed(@ads_by_item, (region, item), ad) }
}

// Adds an ad, and returns the earlier ones in its region that share more than half of the items of
// whichever has fewer.
fn Index.add(edit self, region: Region, items: Set<T>) -> List<Size> {
  from items

  claim every ad in result { ad < (old @sizes).size }
  claim @sizes.size == (old @sizes).size + 1 and @has_ad((old @sizes).size, region, items)
  claim every ad: Size, its_region: Region, its_items: Set<T> {
    if (old self).has_ad(ad, its_region, its_items) { @has_ad(ad, its_region, its_items) }
  }

  claim every ad: Size, its_items: Set<T> {
    if (old self).has_ad(ad, region, its_items) and mostly_overlap(items, its_items) {
      result.has(ad)
    }
  }

  var overlapping = List<Size>()
  keys = items.keys()
  for at, item in keys {
    invariant @shared.size == (old @shared).size
    invariant every ad, count in @shared { count == 0 or overlapping.has(ad) }
    invariant every ad, count in @shared {
      count >= keys[..at].count(done => is_indexed(old @ads_by_item, (region, done), ad))
    }

    invariant every key: (Region, T), ad: Size {
      if is_indexed(old @ads_by_item, key, ad) { is_indexed(@ads_by_item, key, ad) }
    }

    invariant every done in keys[..at] { is_indexed(@ads_by_item, (region, done), @sizes.size) }

    edit others = @ads_by_item.get_or_insert((region, item), [])
    tally(edit @shared, edit overlapping, others)
    others.push(@sizes.size)
  }

  alike = overlapping.filter(other => 2 * @shared[other] > min(@sizes[other], items.size))
  for other in overlapping { @shared[other] = 0 }
  @sizes.push(items.size)
  @shared.push(0)
  alike
}

// Adds one to the count of each of these ads. `counted` has the ads whose count isn't 0.
fn tally(edit counts: List<Int>, edit counted: List<Size>, ads: [Size]) {
  proved require every ad, count in counts { count == 0 or counted.has(ad) }

  claim counts.size == (old counts).size
  claim every ad, count in counts { count == 0 or counted.has(ad) }
  claim every ad, count in counts { count >= (old counts)[ad] + Int(ads.has(ad)) }

  for ad in ads {
    if counts[ad] == 0 { counted.push(ad) }
    counts[ad] += 1
  }
}

// Returns the ads that are in any of these pairs.
pub fn ads_in(some_pairs: [Pair]) -> Set<Size> {
  claim every pair in some_pairs { result.has(pair.first) and result.has(pair.second) }
  claim every ad in result {
    any pair in some_pairs { pair.first == ad or pair.second == ad }
  }

  var ads = Set<Size>()
  for pair in some_pairs { ads.extend([pair.first, pair.second]) }
  ads
}

// Returns the pairs that can be reached from these ads, by going from pair to pair.
pub fn reached_from(starts: [Size], some_pairs: [Pair]) -> List<Pair> {
  var sets = UnionFind.new()
  for pair in some_pairs { _ = sets.union(pair.first, pair.second) }

  reached = Set.of(starts.map(ad => sets.find(ad)))
  some_pairs.filter(pair => reached.has(sets.find(pair.first)))
}
