// Finds the joined ads that may only match because they both quote another advertiser's stock.
import ./ads { Key }
import ./likely { Pair }
import ./mentions { Names }
import ./survey { Survey }

// An ad that, like one it's joined to, names a third advertiser whose stock hasn't been checked.
pub data Quote { ad: Key, advertiser: Text }

// Returns the quotes that may be all that joins these ads, apart from ads that are set aside.
pub fn find(survey: Survey, joins: [Pair], descriptions: Map<Key, Text>) -> Set<Quote> {
  var found = Set<Quote>()
  unchecked = unchecked_advertisers(survey, descriptions)
  if unchecked.is_empty() { return found }  // This only saves time.

  names = Names.of(unchecked)
  var named = Map<Size, List<Text>>()
  for pair in joins {
    if survey.set_aside.has(pair.first) and survey.set_aside.has(pair.second) { continue }

    (a, b) = (survey.ads[pair.first], survey.ads[pair.second])
    in_first = copy named.get_or_insert_by(pair.first, () => names.found_in(descriptions[a.key]))
    for advertiser in in_first {
      if advertiser != survey.summaries[pair.first].advertiser
          and advertiser != survey.summaries[pair.second].advertiser
          and named
            .get_or_insert_by(pair.second, () => names.found_in(descriptions[b.key]))
            .has(advertiser) {
        found.extend([Quote { ad: a.key, advertiser }, Quote { ad: b.key, advertiser }])
      }
    }
  }

  found
}

// Returns the advertisers that have ads under two titles, but not among those that were read.
fn unchecked_advertisers(survey: Survey, descriptions: Map<Key, Text>) -> Set<Text> {
  (all_titles, read_titles) = survey.titles_in_use(descriptions)
  all_titles.varied.difference(read_titles.varied)
}
