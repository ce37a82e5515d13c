// With --title, follows the occupation's vacancies back through ads that lack its words.
import ./corpus { Corpus }
import ./grouping
import ./likely
import ./matching { Threshold }
import ./survey { Survey }

// Brings back the ads that share a vacancy with one of the occupation's, since they may be reposts
// too. Returns them if more pairs are then needed. Going by likeness alone would lead from title to
// title through most of the market.
//
// It's called for each step back through a vacancy's reposts, so it only compares the ads that are
// connected to one whose matches may have `changed` since the last call.
pub fn step_back(
  edit survey: Survey,
  read_ads: Corpus,
  changed: [Size],
  min_similarity: Threshold,
) -> List<Size> {
  claim survey.is_still(old survey)

  if survey.set_aside.is_empty() { return [] }

  joined =
    joined_to_occupation(survey, read_ads, changed, min_similarity).intersection(survey.set_aside)
  needed_before = survey.needed_pairs().size
  survey.bring_back(joined)
  if survey.needed_pairs().size > needed_before { joined.keys() } else { [] }
}

fn joined_to_occupation(
  survey: Survey,
  read_ads: Corpus,
  changed: [Size],
  min_similarity: Threshold,
) -> Set<Size> {
  both_read = survey.likely_pairs.filter(
    pair => read_ads.paragraphs.has(pair.first) and read_ads.paragraphs.has(pair.second)
  )
  pairs = likely.reached_from(survey.set_aside.keys(), likely.reached_from(changed, both_read))
  links = matching.links(survey.summaries, pairs, read_ads, min_similarity)
  labels = grouping.labels(survey.summaries.map(summary => summary.suburb), links)
  linked = likely.ads_in(links)
  covered = linked.filter(ad => survey.occupation.covers(survey.ads[ad]))
  reported = Set.of(covered.map(ad => labels[ad]))
  linked.filter(ad => reported.has(labels[ad]))
}
