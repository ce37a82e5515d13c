// Picks out the pairs of ads whose summaries make them likely duplicates.
import ./summaries { Gap, Summary }
import ./words { Run }

// Two ads, by their positions in the list of all ads.
pub data Pair { first: Size, second: Size }

fn is_likely(a: Summary, b: Summary, gap: Gap) -> Bool {
  a.fits(b, gap) and (a.title.is_like(b.title) or a.has_teaser_like(b))
}

// Returns each likely pair once. Comparing every two ads would be too slow, so indexes propose the
// earlier ads in the region whose title or teaser overlaps enough.
pub fn pairs(ads: [Summary], gap: Gap) -> List<Pair> {
  var found = List<Pair>(), titles = Index<Text> {}, teasers = Index<Run> {}
  for second, ad in ads {
    // Titles that are all filler are like each other, so they're indexed under a stand-in word.
    title_words = if ad.title.words.is_empty() { [Text("")] } else { ad.title.words.keys() }
    proposed = titles.add(ad.region, title_words) + teasers.add(ad.region, ad.teaser.keys())
    for first in Set.of(proposed) {
      if is_likely(ads[first], ad, gap) { found.push(Pair { first, second }) }
    }
  }

  found
}

// Finds ads by the items that they have, which are words or runs. Ads are numbered as they're
// added. `shared` is all zeros between calls, and is only kept to save allocating it each time.
type Index<T: Key + Copy> {
  ads_by_item: Map<((Text, Text), T), List<Size>> = Map(),
  sizes: List<Size> = [],
  shared: List<Int> = [],
}

// Adds an ad, and returns the earlier ones in its region that share more than half of the items of
// whichever has fewer.
fn Index.add(edit self, region: (Text, Text), items: [T]) -> List<Size> {
  from items

  var overlapping = List<Size>()
  for item in items {
    edit others = @ads_by_item.get_or_insert((region, item), [])
    for other in others {
      if @shared[other] == 0 { overlapping.push(other) }
      @shared[other] += 1
    }

    others.push(@sizes.size)
  }

  alike = overlapping.filter(other => 2 * @shared[other] > min(@sizes[other], items.size))
  for other in overlapping { @shared[other] = 0 }
  @sizes.push(items.size)
  @shared.push(0)
  alike
}

// Returns the ads that are in any of these pairs.
pub fn ads_in(some_pairs: [Pair]) -> Set<Size> {
  var ads = Set<Size>()
  for pair in some_pairs { ads.extend([pair.first, pair.second]) }
  ads
}
