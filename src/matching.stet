// Decides from their descriptions which of the likely duplicates are for the same vacancy.
import ./likely { Pair }
import ./reposts { Body }
import ./stock { Usage }
import ./summaries { Summary }
import ./wording { Percent, Wording }
import ./words { Paragraph, Run }

// At 0, ads would match with no wording in common.
pub type Threshold = Int where 1 <= it <= 100

// Well under half, because stock can't be found for an advertiser that has only one job, and it's
// often half of an ad.
pub const default_threshold: Threshold = 40

// Returns the pairs whose wording matches, with the most similar first. `descriptions` has those
// that were read, by the ad's position. An ad that wasn't read matches nothing.
pub fn links(
  ads: [Summary],
  likely_pairs: [Pair],
  descriptions: Map<Size, Text>,
  min_similarity: Threshold,
) -> List<Pair> {
  var texts = Map<Size, List<Paragraph>>()
  for ad, description in descriptions { texts[ad] = words.paragraphs(description) }

  var stocks = Map<Text, Set<Run>>()
  for advertiser, positions in texts.keys().group_by(ad => ads[ad].advertiser) {
    stocks[advertiser] =
      stock.find(positions.map(ad => Usage { title: ads[ad].title, description: texts[ad] }))
  }

  var found = matches(ads, likely_pairs, descriptions, texts, stocks, min_similarity)
  found.sort_by(((similarity, pair)) => (-similarity, pair.first, pair.second))
  found.map(((_, pair)) => pair)
}

spec fn has_run(text: [Paragraph], run: Run) -> Bool {
  any paragraph in text { paragraph.runs.has(run) }
}

// True if both ads have some run that isn't any advertiser's stock.
spec fn share_more_than_stock(
  pair: Pair,
  texts: Map<Size, List<Paragraph>>,
  stocks: Map<Text, Set<Run>>,
) -> Bool {
  texts.has(pair.first) and texts.has(pair.second) and any run: Run {
    has_run(texts[pair.first], run)
      and has_run(texts[pair.second], run)
      and every _, runs in stocks { not runs.has(run) }
  }
}

spec fn says_more_than_own_stock(
  ad: Size,
  ads: [Summary],
  texts: Map<Size, List<Paragraph>>,
  stocks: Map<Text, Set<Run>>,
) -> Bool {
  ad < ads.size
    and texts.has(ad)
    and stocks.has(ads[ad].advertiser)
    and reposts.says_more_than(texts[ad], stocks[ads[ad].advertiser])
}

// True if the ads were read, have one advertiser and title, and each says more than that
// advertiser's stock.
spec fn may_be_plain_repost(
  pair: Pair,
  ads: [Summary],
  texts: Map<Size, List<Paragraph>>,
  stocks: Map<Text, Set<Run>>,
) -> Bool {
  says_more_than_own_stock(pair.first, ads, texts, stocks)
    and says_more_than_own_stock(pair.second, ads, texts, stocks)
    and ads[pair.first].advertiser == ads[pair.second].advertiser
    and ads[pair.first].title == ads[pair.second].title
}

spec fn say_the_same(pair: Pair, descriptions: Map<Size, Text>) -> Bool {
  descriptions.has(pair.first)
    and descriptions.has(pair.second)
    and Body.of(descriptions[pair.second]).repeats(Body.of(descriptions[pair.first]))
}

// `stocks` has the stock that was found for each advertiser.
fn matches(
  ads: [Summary],
  likely_pairs: [Pair],
  descriptions: Map<Size, Text>,
  texts: Map<Size, List<Paragraph>>,
  stocks: Map<Text, Set<Run>>,
  min_similarity: Threshold,
) -> List<(Percent, Pair)> {
  // Apart from plain reposts, two ads only match if they share wording that's nobody's stock,
  // whoever placed them.
  claim every found in result {
    share_more_than_stock(found.1, texts, stocks)
      or (may_be_plain_repost(found.1, ads, texts, stocks) and say_the_same(found.1, descriptions))
  }

  // A plain repost that was read is wholly similar, whatever the others' stock and the threshold.
  claim every pair in likely_pairs {
    if may_be_plain_repost(pair, ads, texts, stocks) and say_the_same(pair, descriptions) {
      result.has((100, pair))
    }
  }

  all_stock = pooled(stocks)
  bodies = repost_bodies(ads, likely_pairs, descriptions, texts, stocks)
  var wordings = Map<Size, Wording>()
  for ad, text in texts {
    invariant every done, own in wordings {
      texts.has(done)
        and every run in own.runs { has_run(texts[done], run) and not all_stock.has(run) }
    }

    invariant every done, _ in texts { _rest.has(done) or wordings.has(done) }

    wordings[ad] = Wording.of(text, all_stock)
  }

  var found = List<(Percent, Pair)>()
  for at, pair in likely_pairs {
    invariant every done in likely_pairs[..at] {
      if may_be_plain_repost(done, ads, texts, stocks)
          and bodies[done.second].repeats(bodies[done.first]) {
        found.has((100, done))
      }
    }

    first = wordings.get(pair.first) else continue
    second = wordings.get(pair.second) else continue
    from_one_advertiser = ads[pair.first].advertiser == ads[pair.second].advertiser
    is_repost = have_same_names(ads[pair.first], ads[pair.second])
      and bodies.get(pair.first) is some(original)
      and bodies.get(pair.second) is some(body)
      and body.repeats(original)
    similarity: Percent = if is_repost {
      100
    } else {
      first.similarity(second, from_one_advertiser)
    }

    if similarity >= min_similarity { found.push((similarity, pair)) }
  }

  found
}

fn have_same_names(a: Summary, b: Summary) -> Bool {
  a.advertiser == b.advertiser and a.title == b.title
}

// Returns the ads that may be a plain repost or its original. Only an advertiser's own stock rules
// one out.
fn repost_bodies(
  ads: [Summary],
  likely_pairs: [Pair],
  descriptions: Map<Size, Text>,
  texts: Map<Size, List<Paragraph>>,
  stocks: Map<Text, Set<Run>>,
) -> Map<Size, Body> {
  claim every ad, body in result {
    says_more_than_own_stock(ad, ads, texts, stocks)
      and descriptions.has(ad)
      and identical(body, Body.of(descriptions[ad]))
  }

  claim every pair in likely_pairs {
    if may_be_plain_repost(pair, ads, texts, stocks) {
      result.has(pair.first) and result.has(pair.second)
    }
  }

  var candidates = Set<Size>(), bodies = Map<Size, Body>()
  for at, pair in likely_pairs {
    invariant every done in likely_pairs[..at] {
      if may_be_plain_repost(done, ads, texts, stocks) {
        candidates.has(done.first) and candidates.has(done.second)
      }
    }

    if have_same_names(ads[pair.first], ads[pair.second]) {
      candidates.extend([pair.first, pair.second])
    }
  }

  for ad, text in texts {
    invariant every done in candidates {
      if not _rest.has(done) and says_more_than_own_stock(done, ads, texts, stocks) {
        bodies.has(done)
      }
    }

    if candidates.has(ad) and reposts.says_more_than(text, stocks[ads[ad].advertiser]) {
      bodies[ad] = Body.of(descriptions[ad])
    }
  }

  bodies
}

// Agencies quote employers, so every advertiser's stock is removed from every ad.
fn pooled(stocks: Map<Text, Set<Run>>) -> Set<Run> {
  claim every _, runs in stocks {
    every run in runs { result.has(run) }
  }

  var all = Set<Run>()
  for _, runs in stocks { all.add_all(runs) }
  all
}
