// The whole job apart from the calls: from the ads that were listed, to the ones worth reading, and
// then to vacancies.
import ./ads { Ad, Key }
import ./budget
import ./corpus { Corpus }
import ./grouping
import ./likely { Pair }
import ./matching { Threshold }
import ./summaries { Gap, Summary }
import ./weeks { Vacancy }

// `summaries` is in the same order as `ads`, and a pair holds positions in both.
pub type Survey { pub readonly ads: List<Ad>, summaries: List<Summary>, likely_pairs: List<Pair> }
  claim @summaries.size == @ads.size
  claim every a in 0..@ads.size, b in 0..a { @ads[a].key != @ads[b].key }

pub fn Survey.of(listed: [Ad], gap: Gap) -> Survey {
  claim result.ads == ads.distinct(listed)

  Survey.of_distinct(ads.distinct(listed), gap)
}

fn Survey.of_distinct(take all: List<Ad>, gap: Gap) -> Survey {
  proved require every a in 0..all.size, b in 0..a { all[a].key != all[b].key }

  all_summaries = all.map(ad => Summary.of(ad))
  likely_pairs = likely.pairs(all_summaries, gap)
  Survey { ads: all, summaries: all_summaries, likely_pairs }
}

// Whatever order the ads were listed in, the survey is the same, and so is all that comes from it.
pub proof fn page_order_is_ignored(one_order: [Ad], another: [Ad], gap: Gap) {
  require is_permutation(one_order, another)

  claim if Survey.of(one_order, gap) returns one {
    if Survey.of(another, gap) returns other { identical(one, other) }
  }

  ads.page_order_is_ignored(one_order, another)
}

pub fn Survey.ads_to_read(self, max_details: Size?) -> List<Key> {
  claim if max_details is some(limit) { result.size <= limit }

  budget.choose(@summaries, @likely_pairs, max_details).keys().map(ad => @ads[ad].key)
}

// Returns how many likely duplicates had no description to compare.
pub fn Survey.count_unread(self, descriptions: Map<Key, Text>) -> Int {
  likely.ads_in(@likely_pairs).count(ad => not descriptions.has(@ads[ad].key))
}

pub fn Survey.vacancies(
  self,
  descriptions: Map<Key, Text>,
  min_similarity: Threshold,
) -> List<Vacancy> {
  // Every ad is in exactly one vacancy, once, and nothing else is in any.
  claim every ad in @ads { result.sum(vacancy => vacancy.ads.count_of(ad)) == 1 }
  claim every vacancy in result {
    every ad in vacancy.ads { @ads.has(ad) }
  }

  var by_position = Map<Size, Text>()
  for position, ad in @ads {
    if descriptions.get(ad.key) is some(description) { by_position[position] = description }
  }

  links =
    matching.links(@summaries, @likely_pairs, Corpus.of(@summaries, by_position), min_similarity)
  labels = grouping.labels(@summaries.map(summary => summary.suburb), links)
  groups = grouping.members(labels)
  found = groups.map(group => Vacancy { ads: group.map(ad => @ads[ad]) })
  prove every position in 0..@ads.size {
    found.sum(vacancy => vacancy.ads.count_of(@ads[position])) == 1
  } by {
    prove every i in 0..groups.size {
      found[i].ads.count_of(@ads[position]) == groups[i].count_of(position)
    }
  }

  found
}
