// Decides from their descriptions which of the likely duplicates are for the same vacancy.
import ./corpus { Corpus }
import ./likely { Pair }
import ./reposts { Body }
import ./stock_words
import ./summaries { Summary }
import ./wording { Percent, Wording }
import ./words { Run }

// At 0, ads would match with no wording in common.
pub type Threshold = Int where 1 <= it <= 100

// Well under half, because stock can't be found for an advertiser that has only one job, and it's
// often half of an ad.
pub const default_threshold: Threshold = 40

spec fn says_more_than_own_stock(ad: Size, ads: [Summary], read_ads: Corpus) -> Bool {
  ad < ads.size
    and read_ads.paragraphs.has(ad)
    and read_ads.stocks.has(ads[ad].advertiser)
    and reposts.says_more_than(read_ads.paragraphs[ad], read_ads.stocks[ads[ad].advertiser])
}

// True if the ads were read, have one advertiser and title, and each says more than that
// advertiser's stock.
spec fn may_be_plain_repost(pair: Pair, ads: [Summary], read_ads: Corpus) -> Bool {
  says_more_than_own_stock(pair.first, ads, read_ads)
    and says_more_than_own_stock(pair.second, ads, read_ads)
    and ads[pair.first].advertiser == ads[pair.second].advertiser
    and ads[pair.first].title == ads[pair.second].title
}

spec fn say_the_same(pair: Pair, descriptions: Map<Size, Text>) -> Bool {
  descriptions.has(pair.first)
    and descriptions.has(pair.second)
    and Body.of(descriptions[pair.second]).repeats(Body.of(descriptions[pair.first]))
}

pub spec fn is_plain_repost(pair: Pair, ads: [Summary], read_ads: Corpus) -> Bool {
  opaque

  may_be_plain_repost(pair, ads, read_ads) and say_the_same(pair, read_ads.descriptions)
}

// True if both ads were read, and they're similar enough without the stock.
pub spec fn are_similar(pair: Pair, ads: [Summary], read_ads: Corpus, min_similarity: Int) -> Bool {
  opaque

  if pair.first >= ads.size or pair.second >= ads.size { return false }

  first_paragraphs = read_ads.paragraphs.get(pair.first) else return false
  second_paragraphs = read_ads.paragraphs.get(pair.second) else return false
  first = Wording.of(first_paragraphs, read_ads.all_stock)
  second = Wording.of(second_paragraphs, read_ads.all_stock)
  first.is_similar_to(
    second,
    ads[pair.first].advertiser == ads[pair.second].advertiser,
    min_similarity,
  )
    and (not (first.is_all_notices and second.is_all_notices)
      or may_match_by_notices(pair, ads, read_ads))
}

// True if both ads have some run, and in each of them it has a word that's nobody's stock.
pub spec fn share_more_than_stock(pair: Pair, read_ads: Corpus) -> Bool {
  opaque

  read_ads.paragraphs.has(pair.first) and read_ads.paragraphs.has(pair.second) and any run: Run {
    stock_words.is_own_run(read_ads.paragraphs[pair.first], run, read_ads.all_stock)
      and stock_words.is_own_run(read_ads.paragraphs[pair.second], run, read_ads.all_stock)
  }
}

// Returns the pairs whose wording matches, with the most similar first. An ad that wasn't read
// matches nothing.
pub fn links(
  ads: [Summary],
  likely_pairs: [Pair],
  read_ads: Corpus,
  min_similarity: Threshold,
) -> List<Pair> {
  claim every pair: Pair {
    result.has(pair)
      == (likely_pairs.has(pair)
        and (is_plain_repost(pair, ads, read_ads)
          or are_similar(pair, ads, read_ads, min_similarity)))
  }

  // Apart from plain reposts, stock alone never links two ads, whoever placed them.
  claim every link in result {
    is_plain_repost(link, ads, read_ads) or share_more_than_stock(link, read_ads)
  }

  var found = matches(ads, likely_pairs, read_ads, min_similarity)
  found.sort_by(((similarity, pair)) => (-similarity, pair.first, pair.second))
  found.map(((_, pair)) => pair)
}

fn matches(
  ads: [Summary],
  likely_pairs: [Pair],
  read_ads: Corpus,
  min_similarity: Threshold,
) -> List<(Percent, Pair)> {
  claim every (_, pair) in result {
    likely_pairs.has(pair)
      and (is_plain_repost(pair, ads, read_ads)
        or (are_similar(pair, ads, read_ads, min_similarity)
          and share_more_than_stock(pair, read_ads)))
  }

  claim every pair in likely_pairs {
    if are_similar(pair, ads, read_ads, min_similarity) {
      any found in result { found.1 == pair }
    }
  }

  // A plain repost that was read is wholly similar, whatever the others' stock and the threshold.
  claim every pair in likely_pairs {
    if is_plain_repost(pair, ads, read_ads) { result.has((100, pair)) }
  }

  bodies = repost_bodies(ads, likely_pairs, read_ads)
  wordings = read_ads.wordings(likely.ads_in(likely_pairs))
  var found = List<(Percent, Pair)>()
  for at, pair in likely_pairs {
    invariant every done in likely_pairs[..at] {
      if is_plain_repost(done, ads, read_ads) { found.has((100, done)) }
    }

    is_repost = have_same_advertiser_and_title(ads[pair.first], ads[pair.second])
      and bodies.get(pair.first) is some(original)
      and bodies.get(pair.second) is some(body)
      and body.repeats(original)
    prove is_repost == is_plain_repost(pair, ads, read_ads)
    similarity: Percent = if is_repost { 100 } else { similarity_of(pair, ads, read_ads, wordings) }
    if similarity >= min_similarity { found.push((similarity, pair)) }
  }

  found
}

fn similarity_of(
  pair: Pair,
  ads: [Summary],
  read_ads: Corpus,
  wordings: Map<Size, Wording>,
) -> Percent {
  proved require read_ads.has_wordings(wordings)
  proved require wordings.has(pair.first) == read_ads.paragraphs.has(pair.first)
  proved require wordings.has(pair.second) == read_ads.paragraphs.has(pair.second)

  claim every least: Threshold { (result >= least) == are_similar(pair, ads, read_ads, least) }
  claim if result > 0 { share_more_than_stock(pair, read_ads) }

  first = wordings.get(pair.first) else return 0
  second = wordings.get(pair.second) else return 0
  if first.is_all_notices
      and second.is_all_notices
      and not may_match_by_notices(pair, ads, read_ads) {
    return 0
  }

  first.similarity(second, ads[pair.first].advertiser == ads[pair.second].advertiser)
}

// Different jobs may have one contact, so under two titles a notice has to name the job.
fn may_match_by_notices(pair: Pair, ads: [Summary], read_ads: Corpus) -> Bool {
  ads[pair.first].title == ads[pair.second].title
    or ads[pair.first].title.is_in_a_notice(read_ads.paragraphs[pair.first])
    or ads[pair.second].title.is_in_a_notice(read_ads.paragraphs[pair.second])
}

fn have_same_advertiser_and_title(a: Summary, b: Summary) -> Bool {
  a.advertiser == b.advertiser and a.title == b.title
}

// Returns the ads that may be a plain repost or its original. Only an advertiser's own stock rules
// one out.
fn repost_bodies(ads: [Summary], likely_pairs: [Pair], read_ads: Corpus) -> Map<Size, Body> {
  claim every ad, body in result {
    says_more_than_own_stock(ad, ads, read_ads)
      and read_ads.descriptions.has(ad)
      and identical(body, Body.of(read_ads.descriptions[ad]))
  }

  claim every pair in likely_pairs {
    if may_be_plain_repost(pair, ads, read_ads) {
      result.has(pair.first) and result.has(pair.second)
    }
  }

  var candidates = Set<Size>(), bodies = Map<Size, Body>()
  for at, pair in likely_pairs {
    invariant every done in likely_pairs[..at] {
      if may_be_plain_repost(done, ads, read_ads) {
        candidates.has(done.first) and candidates.has(done.second)
      }
    }

    if have_same_advertiser_and_title(ads[pair.first], ads[pair.second]) {
      candidates.extend([pair.first, pair.second])
    }
  }

  for ad, paragraphs in read_ads.paragraphs {
    invariant every done in candidates {
      if not _rest.has(done) and says_more_than_own_stock(done, ads, read_ads) { bodies.has(done) }
    }

    if candidates.has(ad)
        and reposts.says_more_than(paragraphs, read_ads.stocks[ads[ad].advertiser]) {
      bodies[ad] = Body.of(read_ads.descriptions[ad])
    }
  }

  bodies
}
