// Decides from their descriptions which of the likely duplicates are for the same vacancy.
import ./likely { Pair }
import ./stock { Usage }
import ./summaries { Summary }
import ./wording { Percent, Wording }
import ./words { Run }

// At 0, ads would match with no wording in common.
pub type Threshold = Int where 1 <= it <= 100

// Well under half, because stock can't be found for an advertiser that has only one job, and it's
// often half of an ad.
pub const default_threshold: Threshold = 40

// Returns the pairs whose wording matches, with the most similar first. `descriptions` has those
// that were read, by the ad's position. An ad that wasn't read matches nothing.
pub fn links(
  ads: [Summary],
  likely_pairs: [Pair],
  descriptions: Map<Size, Text>,
  min_similarity: Threshold,
) -> List<Pair> {
  wordings = own_wordings(ads, descriptions)
  suspects = suspected_stock(ads, likely_pairs, wordings)

  var matches = List<(Percent, Pair)>()
  for pair in likely_pairs {
    first = wordings.get(pair.first) else continue
    second = wordings.get(pair.second) else continue
    first_suspects = suspects[ads[pair.first].advertiser]
    second_suspects = suspects[ads[pair.second].advertiser]

    // Duties can be too brief to have a similarity, and their repost still has to match.
    is_exact_repost =
      ads[pair.first].advertiser == ads[pair.second].advertiser and first.is_same_as(second)
    if is_exact_repost and not first_suspects.has_all(first.runs) {
      matches.push((100, pair))
      continue
    }

    similarity = first.similarity(second)
    if similarity < min_similarity { continue }

    if first.shares_more_than(second, first_suspects, second_suspects) {
      matches.push((similarity, pair))
    }
  }

  matches.sort_by(((similarity, pair)) => (-similarity, pair.first, pair.second))
  matches.map(((_, pair)) => pair)
}

// Removes from each description the stock of its own advertiser.
fn own_wordings(ads: [Summary], descriptions: Map<Size, Text>) -> Map<Size, Wording> {
  var wordings = Map<Size, Wording>()
  for _, positions in descriptions.keys().group_by(ad => ads[ad].advertiser) {
    usages = positions.map(ad => Usage {
      title: ads[ad].title,
      description: words.paragraphs(descriptions[ad]),
    })

    stock_runs = stock.find(usages)
    for at, ad in positions {
      wordings[ad] = Wording.of(usages[at].description, stock_runs)
    }
  }

  wordings
}

// Stock that an advertiser has only used under related titles is still in its ads' wording. So if
// two of its ads describe different work, what they share is suspect. That isn't removed, since it
// may be a repost that was partly rewritten, but it's never enough for a match.
fn suspected_stock(
  ads: [Summary],
  likely_pairs: [Pair],
  wordings: Map<Size, Wording>,
) -> Map<Text, Set<Run>> {
  var suspects = Map.of(ads, ad => (ad.advertiser, Set<Run>()))
  for pair in likely_pairs {
    advertiser = ads[pair.first].advertiser
    if ads[pair.second].advertiser != advertiser { continue }

    first = wordings.get(pair.first) else continue
    second = wordings.get(pair.second) else continue
    if first.diverges_from(second) {
      suspects[advertiser].add_all(first.runs.intersection(second.runs))
    }
  }

  suspects
}
