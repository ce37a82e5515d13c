// Groups a survey's ads into vacancies, by the descriptions that were read.
import ./corpus { Corpus }
import ./grouping
import ./likely { Pair }
import ./matching { Threshold }
import ./survey { Survey }
import ./weeks { Vacancy }

// The vacancies, and the matches that joined their ads.
pub data Groups { vacancies: List<Vacancy>, joins: List<Pair> }

// True if the two ads fit in place, pay and dates, look alike, and are a plain repost or similar.
spec fn is_match(survey: Survey, pair: Pair, read_ads: Corpus, min_similarity: Threshold) -> Bool {
  likely.is_likely_pair(pair, survey.summaries, survey.gap)
    and (matching.is_plain_repost(pair, survey.summaries, read_ads)
      or matching.are_similar(pair, survey.summaries, read_ads, min_similarity))
}

// True if the two ads have more in common than stock, or one is the other's plain repost.
spec fn has_more_than_stock(survey: Survey, pair: Pair, read_ads: Corpus) -> Bool {
  matching.is_plain_repost(pair, survey.summaries, read_ads)
    or matching.share_more_than_stock(pair, read_ads)
}

spec fn are_together(survey: Survey, a: Int, b: Int, found: [Vacancy]) -> Bool {
  opaque

  0 <= a < survey.ads.size and 0 <= b < survey.ads.size and any vacancy in found {
    vacancy.ads.has(survey.ads[a]) and vacancy.ads.has(survey.ads[b])
  }
}

// True if the two ads' vacancies have ads that give different suburbs.
spec fn are_in_different_suburbs(survey: Survey, pair: Pair, found: [Vacancy]) -> Bool {
  any a, one in survey.summaries {
    any b, other in survey.summaries {
      one.is_in_another_suburb_than(other)
        and are_together(survey, a, pair.first, found)
        and are_together(survey, b, pair.second, found)
    }
  }
}

spec fn has_vacancy_on_both(survey: Survey, sides: [Bool], found: [Vacancy]) -> Bool {
  any a in 0..survey.ads.size, b in 0..survey.ads.size {
    are_together(survey, a, b, found) and sides.get(a) != sides.get(b)
  }
}

pub fn group(survey: Survey, read_ads: Corpus, min_similarity: Threshold) -> Groups {
  // Every ad is in exactly one vacancy, once, and nothing else is in any.
  claim every ad in survey.ads {
    result.vacancies.sum(vacancy => vacancy.ads.count_of(ad)) == 1
  }

  claim every vacancy in result.vacancies {
    every ad in vacancy.ads { survey.ads.has(ad) }
  }

  // Openings in different places are never counted as one.
  claim every a in 0..survey.ads.size, b in 0..survey.ads.size {
    if are_together(survey, a, b, result.vacancies) {
      survey.summaries[a].region == survey.summaries[b].region
        and not survey.summaries[a].is_in_another_suburb_than(survey.summaries[b])
    }
  }

  // A repost within the gap continues its vacancy. Only an ad with no suburb can be kept from one
  // that it matches, and only if the two are in vacancies in different suburbs.
  claim every pair: Pair {
    if is_match(survey, pair, read_ads, min_similarity) {
      are_together(survey, pair.first, pair.second, result.vacancies)
        or (survey.summaries[pair.first].suburb != survey.summaries[pair.second].suburb
          and are_in_different_suburbs(survey, pair, result.vacancies))
    }
  }

  // Nothing else joins ads, and nor does stock alone. However the ads are divided in two, a vacancy
  // only has ads on both sides if two on different sides match, by more than stock.
  claim every sides: List<Bool> {
    if has_vacancy_on_both(survey, sides, result.vacancies) {
      any pair: Pair {
        sides.get(pair.first) != sides.get(pair.second)
          and is_match(survey, pair, read_ads, min_similarity)
          and has_more_than_stock(survey, pair, read_ads)
      }
    }
  }

  links = matching.links(survey.summaries, survey.likely_pairs, read_ads, min_similarity)
  prove every link in links {
    is_match(survey, link, read_ads, min_similarity) and has_more_than_stock(survey, link, read_ads)
  }

  prove every pair: Pair {
    if is_match(survey, pair, read_ads, min_similarity) { links.has(pair) }
  }

  suburbs = survey.summaries.map(summary => summary.suburb)
  labels = grouping.labels(suburbs, links)
  prove every a in 0..survey.ads.size, b in 0..survey.ads.size {
    if labels[a] == labels[b] { survey.summaries[a].region == survey.summaries[b].region }
  } by {
    spec sides = survey.summaries.map(summary => summary.region == survey.summaries[a].region)
    prove grouping.separates(sides, links)
    prove sides.get(a) == sides.get(b)
  }

  found = with_labels(survey, labels)
  prove every link in links {
    if grouping.would_merge_suburbs(link, suburbs, labels) {
      are_in_different_suburbs(survey, link, found)
    }
  }

  Groups {
    vacancies: found,
    joins: links.filter(link => labels[link.first] == labels[link.second]),
  }
}

// Returns a vacancy for each label, with the ads that have it.
fn with_labels(survey: Survey, labels: [Size]) -> List<Vacancy> {
  proved require labels.size == survey.ads.size

  claim every ad in survey.ads { result.sum(vacancy => vacancy.ads.count_of(ad)) == 1 }
  claim every vacancy in result {
    every ad in vacancy.ads { survey.ads.has(ad) }
  }

  claim every a in 0..survey.ads.size, b in 0..survey.ads.size {
    are_together(survey, a, b, result) == (labels[a] == labels[b])
  }

  groups = grouping.members(labels)
  found = groups.map(group => Vacancy { ads: group.map(ad => survey.ads[ad]) })
  prove every position in 0..survey.ads.size {
    found.sum(vacancy => vacancy.ads.count_of(survey.ads[position])) == 1
  } by {
    prove every i in 0..groups.size {
      found[i].ads.count_of(survey.ads[position]) == groups[i].count_of(position)
    }
  }

  prove every position in 0..survey.ads.size, i in 0..groups.size {
    found[i].ads.has(survey.ads[position]) == groups[i].has(position)
  }

  prove every position in 0..survey.ads.size {
    any group in groups { group.has(position) }
  }

  found
}
