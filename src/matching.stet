// Decides from their descriptions which of the likely duplicates are for the same vacancy.
import ./likely { Pair }
import ./reposts { Body }
import ./stock { Usage }
import ./summaries { Summary }
import ./wording { Percent, Wording }
import ./words { Paragraph, Run }

// At 0, ads would match with no wording in common.
pub type Threshold = Int where 1 <= it <= 100

// Well under half, because stock can't be found for an advertiser that has only one job, and it's
// often half of an ad.
pub const default_threshold: Threshold = 40

// Returns the pairs whose wording matches, with the most similar first. `descriptions` has those
// that were read, by the ad's position. An ad that wasn't read matches nothing.
pub fn links(
  ads: [Summary],
  likely_pairs: [Pair],
  descriptions: Map<Size, Text>,
  min_similarity: Threshold,
) -> List<Pair> {
  var texts = Map<Size, List<Paragraph>>()
  for ad, description in descriptions { texts[ad] = words.paragraphs(description) }

  var stocks = Map<Text, Set<Run>>()
  for advertiser, positions in texts.keys().group_by(ad => ads[ad].advertiser) {
    stocks[advertiser] =
      stock.find(positions.map(ad => Usage { title: ads[ad].title, description: texts[ad] }))
  }

  var found = matches(ads, likely_pairs, descriptions, texts, stocks, min_similarity)
  found.sort_by(((similarity, pair)) => (-similarity, pair.first, pair.second))
  found.map(((_, pair)) => pair)
}

spec fn has_run(text: [Paragraph], run: Run) -> Bool {
  any paragraph in text { paragraph.runs.has(run) }
}

// True if both ads have some run that isn't any advertiser's stock.
spec fn share_more_than_stock(
  pair: Pair,
  texts: Map<Size, List<Paragraph>>,
  stocks: Map<Text, Set<Run>>,
) -> Bool {
  texts.has(pair.first) and texts.has(pair.second) and any run: Run {
    has_run(texts[pair.first], run)
      and has_run(texts[pair.second], run)
      and every _, runs in stocks { not runs.has(run) }
  }
}

// True if the ads have one advertiser and title, and each says more than that advertiser's stock.
spec fn may_be_plain_repost(
  pair: Pair,
  ads: [Summary],
  texts: Map<Size, List<Paragraph>>,
  stocks: Map<Text, Set<Run>>,
) -> Bool {
  (first, second) = (ads[pair.first], ads[pair.second])
  first.advertiser == second.advertiser
    and first.title == second.title
    and reposts.says_more_than(texts[pair.first], stocks[first.advertiser])
    and reposts.says_more_than(texts[pair.second], stocks[first.advertiser])
}

// `stocks` has the stock that was found for each advertiser.
fn matches(
  ads: [Summary],
  likely_pairs: [Pair],
  descriptions: Map<Size, Text>,
  texts: Map<Size, List<Paragraph>>,
  stocks: Map<Text, Set<Run>>,
  min_similarity: Threshold,
) -> List<(Percent, Pair)> {
  // Apart from plain reposts, two ads only match if they share wording that's nobody's stock,
  // whoever placed them.
  claim every found in result {
    share_more_than_stock(found.1, texts, stocks)
      or may_be_plain_repost(found.1, ads, texts, stocks)
  }

  all_stock = pooled(stocks)
  bodies = repost_bodies(ads, likely_pairs, descriptions, texts, stocks)
  var wordings = Map<Size, Wording>()
  for ad, text in texts {
    invariant every done, own in wordings {
      texts.has(done)
        and every run in own.runs { has_run(texts[done], run) and not all_stock.has(run) }
    }

    wordings[ad] = Wording.of(text, all_stock)
  }

  var found = List<(Percent, Pair)>()
  for pair in likely_pairs {
    first = wordings.get(pair.first) else continue
    second = wordings.get(pair.second) else continue
    from_one_advertiser = ads[pair.first].advertiser == ads[pair.second].advertiser
    is_repost = have_same_names(ads[pair.first], ads[pair.second])
      and bodies.get(pair.first) is some(original)
      and bodies.get(pair.second) is some(body)
      and body.repeats(original)
    similarity: Percent = if is_repost {
      100
    } else {
      first.similarity(second, from_one_advertiser)
    }

    if similarity >= min_similarity { found.push((similarity, pair)) }
  }

  found
}

fn have_same_names(a: Summary, b: Summary) -> Bool {
  a.advertiser == b.advertiser and a.title == b.title
}

// Returns the ads that may be a plain repost or its original. Only an advertiser's own stock rules
// one out.
fn repost_bodies(
  ads: [Summary],
  likely_pairs: [Pair],
  descriptions: Map<Size, Text>,
  texts: Map<Size, List<Paragraph>>,
  stocks: Map<Text, Set<Run>>,
) -> Map<Size, Body> {
  var candidates = Set<Size>(), bodies = Map<Size, Body>()
  for pair in likely_pairs {
    if have_same_names(ads[pair.first], ads[pair.second]) {
      candidates.extend([pair.first, pair.second])
    }
  }

  for ad, text in texts {
    if candidates.has(ad) and reposts.says_more_than(text, stocks[ads[ad].advertiser]) {
      bodies[ad] = Body.of(descriptions[ad])
    }
  }

  bodies
}

// Agencies quote employers, so every advertiser's stock is removed from every ad.
fn pooled(stocks: Map<Text, Set<Run>>) -> Set<Run> {
  claim every _, runs in stocks {
    every run in runs { result.has(run) }
  }

  var all = Set<Run>()
  for _, runs in stocks { all.add_all(runs) }
  all
}
