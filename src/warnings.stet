// Counts the ads that the report has to warn of.
import ./ads { Key }
import ./likely
import ./quotes { Quote }
import ./survey { Survey }
import ./weeks { Vacancy }

// Returns how many of the likely duplicates that are needed had no description to compare.
pub fn count_unread(survey: Survey, descriptions: Map<Key, Text>) -> Int {
  claim (result == 0) == every pair in survey.needed_pairs() {
    descriptions.has(survey.ads[pair.first].key) and descriptions.has(survey.ads[pair.second].key)
  }

  likely.ads_in(survey.needed_pairs()).count(ad => not descriptions.has(survey.ads[ad].key))
}

// True if the ad's advertiser has ads under other titles, none of which was read.
spec fn has_unchecked_stock(survey: Survey, ad: Int, descriptions: Map<Key, Text>) -> Bool {
  (any other in 0..survey.ads.size { survey.is_another_title_of(other, ad) })
    and every other in 0..survey.ads.size {
      if survey.is_another_title_of(other, ad) { not descriptions.has(survey.ads[other].key) }
    }
}

// Returns how many ads share a vacancy though their advertiser's stock, or stock that they may
// quote, couldn't be checked.
pub fn count_unchecked(
  survey: Survey,
  found: [Vacancy],
  descriptions: Map<Key, Text>,
  quotes: Set<Quote>,
) -> Int {
  // It's never 0 while such an ad shares a vacancy.
  claim every at, ad in survey.ads {
    if (has_unchecked_stock(survey, at, descriptions) or any quote in quotes { quote.ad == ad.key })
        and found.any(vacancy => vacancy.ads.size > 1 and vacancy.ads.has(ad)) {
      result > 0
    }
  }

  var unchecked = with_unchecked_stock(survey, descriptions)
  unchecked.extend(quotes.map(quote => quote.ad))
  shared = found.filter(vacancy => vacancy.ads.size > 1)
  shared.sum(vacancy => vacancy.ads.count(ad => unchecked.has(ad.key)))
}

fn with_unchecked_stock(survey: Survey, descriptions: Map<Key, Text>) -> Set<Key> {
  claim every at, ad in survey.ads {
    result.has(ad.key) == has_unchecked_stock(survey, at, descriptions)
  }

  (all_titles, read_titles) = survey.titles_in_use(descriptions)
  var unchecked = Set<Key>()
  for at, own in survey.summaries {
    invariant every done, ad in survey.ads {
      unchecked.has(ad.key) == (done < at and has_unchecked_stock(survey, done, descriptions))
    }

    if all_titles.has_other_than(own.advertiser, own.title)
        and not read_titles.has_other_than(own.advertiser, own.title) {
      unchecked.add(survey.ads[at].key)
    }
  }

  unchecked
}
