// Picks out the pairs of ads whose summaries make them likely duplicates.
import ./summaries { Gap, Summary }
import ./words { Run }

// Two ads, by their positions in the list of all ads.
pub data Pair { first: Size, second: Size }

fn is_likely(a: Summary, b: Summary, gap: Gap) -> Bool {
  a.fits(b, gap) and (a.title.is_like(b.title) or a.has_teaser_like(b))
}

// Two ads that are likely duplicates always have one of these in common.
type Clue = title_word(Text) | empty_title | teaser_run(Run)

fn clues(summary: Summary) -> List<Clue> {
  var found = summary.title.words.map(word => Clue.title_word(word))
  if found.is_empty() { found.push(:empty_title) }
  found + summary.teaser.map(run => Clue.teaser_run(run))
}

// Returns each likely pair once. An ad is only compared with those in its region that share a clue.
pub fn pairs(ads: [Summary], gap: Gap) -> List<Pair> {
  var found = List<Pair>(), ads_by_clue = Map<((Text, Text), Clue), List<Size>>()
  var last_compared_with = List<Size?>.filled(ads.size, none)
  for second, ad in ads {
    for clue in clues(ad) {
      edit earlier = ads_by_clue.get_or_insert((ad.region, clue), [])
      for first in earlier {
        if last_compared_with[first] == second { continue }

        last_compared_with[first] = second
        if is_likely(ads[first], ad, gap) { found.push(Pair { first, second }) }
      }

      earlier.push(second)
    }
  }

  found
}

// Returns the ads that are in any of these pairs.
pub fn ads_in(some_pairs: [Pair]) -> Set<Size> {
  var ads = Set<Size>()
  for pair in some_pairs { ads.extend([pair.first, pair.second]) }
  ads
}
