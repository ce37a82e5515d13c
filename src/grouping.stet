// Joins ads into groups, given the pairs that were found to be for the same vacancy.
import graph { UnionFind }
import ./likely { Pair }
import ./summaries { suburbs_agree }

spec fn is_linked(ad: Int, links: [Pair]) -> Bool {
  any link in links { link.first == ad or link.second == ad }
}

// `sides` divides the ads in two. True if no link goes from one side to the other.
pub spec fn separates(sides: [Bool], links: [Pair]) -> Bool {
  every link in links { sides.get(link.first) == sides.get(link.second) }
}

// True if the two ads' groups are in different suburbs, so that joining them would merge openings.
pub spec fn would_merge_suburbs(link: Pair, suburbs: [Text?], labels_of_ads: [Size]) -> Bool {
  any a, one in suburbs {
    any b, other in suburbs {
      one is not none
        and other is not none
        and one != other
        and labels_of_ads.get(a) == labels_of_ads.get(link.first)
        and labels_of_ads.get(b) == labels_of_ads.get(link.second)
    }
  }
}

// Returns a label for each ad, which it shares with the others for its vacancy. `suburbs` has each
// ad's suburb, and `links` begins with the strongest.
//
// An ad with no suburb may be linked to a chain's openings in several. It mustn't merge them, so it
// goes with the first that it's linked to.
pub fn labels(suburbs: [Text?], links: [Pair]) -> List<Size> {
  require suburbs.size < 1 << 32
  require every link in links { link.first < suburbs.size and link.second < suburbs.size }

  claim result.size == suburbs.size

  // Linked ads that give the same suburb, or none, are always for one vacancy.
  claim every link in links {
    if suburbs[link.first] == suburbs[link.second] { result[link.first] == result[link.second] }
  }

  // So are any other linked ads, unless that would merge two suburbs.
  claim every link in links {
    result[link.first] == result[link.second] or would_merge_suburbs(link, suburbs, result)
  }

  // Only a chain of links joins two ads: wherever no link crosses, no group does.
  claim every sides: List<Bool> {
    if separates(sides, links) {
      every a in 0..suburbs.size, b in 0..suburbs.size {
        if result[a] == result[b] { sides.get(a) == sides.get(b) }
      }
    }
  }

  // Openings in two suburbs are never counted as one.
  claim every a in 0..suburbs.size, b in 0..suburbs.size {
    if result[a] == result[b] {
      suburbs[a] is none or suburbs[b] is none or suburbs[a] == suburbs[b]
    }
  }

  // An ad that isn't linked to any other is a vacancy of its own.
  claim every a in 0..suburbs.size, b in 0..suburbs.size {
    if a != b and result[a] == result[b] { is_linked(a, links) }
  }

  var sets = UnionFind.new()
  for link in links {
    invariant every ad in 0..suburbs.size {
      0 <= sets.smallest_in_set(ad) < suburbs.size
        and suburbs[sets.smallest_in_set(ad)] == suburbs[ad]
    }

    if suburbs[link.first] == suburbs[link.second] { _ = sets.union(link.first, link.second) }
  }

  var suburb_of_set = copy suburbs
  spec var giver = range_list(0, suburbs.size)  // For each set, an ad that gives its suburb.
  for at, link in links {
    invariant every ad in 0..suburbs.size {
      0 <= sets.smallest_in_set(ad) < suburbs.size
        and (suburbs[ad] is none or suburb_of_set[sets.smallest_in_set(ad)] == suburbs[ad])
    }

    invariant every ad in 0..suburbs.size {
      sets.smallest_in_set(ad) == ad
        or (is_linked(ad, links) and is_linked(sets.smallest_in_set(ad), links))
    }

    invariant every done in links {
      if suburbs[done.first] == suburbs[done.second] {
        sets.smallest_in_set(done.first) == sets.smallest_in_set(done.second)
      }
    }

    invariant every sides: List<Bool> {
      if separates(sides, links) {
        every ad in 0..suburbs.size { sides.get(sets.smallest_in_set(ad)) == sides.get(ad) }
      }
    }

    invariant giver.size == suburbs.size and suburb_of_set.size == suburbs.size
    invariant every ad in 0..suburbs.size {
      0 <= giver[sets.smallest_in_set(ad)] < suburbs.size
        and sets.smallest_in_set(giver[sets.smallest_in_set(ad)]) == sets.smallest_in_set(ad)
        and suburbs[giver[sets.smallest_in_set(ad)]] == suburb_of_set[sets.smallest_in_set(ad)]
    }

    invariant every done in links[..at] {
      sets.smallest_in_set(done.first) == sets.smallest_in_set(done.second)
        or not suburbs_agree(
          suburb_of_set[sets.smallest_in_set(done.first)],
          suburb_of_set[sets.smallest_in_set(done.second)],
        )
    }

    one = suburb_of_set[sets.find(link.first)]
    other = suburb_of_set[sets.find(link.second)]
    if not suburbs_agree(one, other) { continue }

    spec kept = giver[sets.smallest_in_set(if one is none { link.second } else { link.first })]
    _ = sets.union(link.first, link.second)
    suburb_of_set[sets.find(link.first)] = one else other
    spec giver = giver.with_item_at(sets.smallest_in_set(link.first), kept)
  }

  sets.labels(suburbs.size)
}

// Returns the positions that have each label, with the groups in order of their first members.
pub fn members(labels_of_ads: [Size]) -> List<List<Size>> {
  // Every ad is in exactly one group.
  claim every ad in 0..labels_of_ads.size { result.sum(group => group.count_of(ad)) == 1 }
  claim every group in result { not group.is_empty() }

  // A group has all the ads with one label, and no others.
  claim every group in result {
    every ad in 0..labels_of_ads.size {
      group.has(ad) == (labels_of_ads[ad] == labels_of_ads[group[0]])
    }
  }

  positions = List<Size>.filled_by(labels_of_ads.size, ad => ad)
  groups = positions.group_by(ad => labels_of_ads[ad])
  groups.values()
}
