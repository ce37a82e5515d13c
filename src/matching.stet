// Decides from their descriptions which of the likely duplicates are for the same vacancy.
import ./likely { Pair }
import ./stock { Usage }
import ./summaries { Summary }
import ./wording { Percent, Wording }
import ./words

// At 0, ads would match with no wording in common.
pub type Threshold = Int where 1 <= it <= 100

// Well under half, because stock can't be found for an advertiser that has only one job, and it's
// often half of an ad.
pub const default_threshold: Threshold = 40

// Returns the pairs whose wording matches, with the most similar first. `descriptions` has those
// that were read, by the ad's position. An ad that wasn't read matches nothing.
pub fn links(
  ads: [Summary],
  likely_pairs: [Pair],
  descriptions: Map<Size, Text>,
  min_similarity: Threshold,
) -> List<Pair> {
  wordings = own_wordings(ads, descriptions)

  var matches = List<(Percent, Pair)>()
  for pair in likely_pairs {
    first = wordings.get(pair.first) else continue
    second = wordings.get(pair.second) else continue

    // Duties can be too brief to have a similarity, and their repost still has to match.
    is_exact_repost =
      ads[pair.first].advertiser == ads[pair.second].advertiser and first.is_same_as(second)
    similarity = if is_exact_repost { 100 } else { first.similarity(second) }
    if similarity >= min_similarity { matches.push((similarity, pair)) }
  }

  matches.sort_by(((similarity, pair)) => (-similarity, pair.first, pair.second))
  matches.map(((_, pair)) => pair)
}

// Removes from each description the stock of its own advertiser.
fn own_wordings(ads: [Summary], descriptions: Map<Size, Text>) -> Map<Size, Wording> {
  var wordings = Map<Size, Wording>()
  for _, positions in descriptions.keys().group_by(ad => ads[ad].advertiser) {
    usages = positions.map(ad => Usage {
      title: ads[ad].title,
      description: words.paragraphs(descriptions[ad]),
    })

    stock_runs = stock.find(usages)
    for at, ad in positions {
      wordings[ad] = Wording.of(usages[at].description, stock_runs)
    }
  }

  wordings
}
