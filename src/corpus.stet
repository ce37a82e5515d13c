// The descriptions that were read, the stock that they show, and what's left of each without it.
import ./ads { Key }
import ./collections { put_all }
import ./layout { Paragraph }
import ./stock { Usage }
import ./stock_words
import ./summaries { Summary }
import ./survey { Survey }
import ./wording { Wording }
import ./words { Run }

// `stocks` is by advertiser, and the other maps are by the ad's position. Agencies quote employers,
// so `all_stock` pools every advertiser's stock, and it's removed from every ad.
pub type Corpus {
  pub readonly descriptions: Map<Size, Text> = Map(),
  pub readonly paragraphs: Map<Size, List<Paragraph>> = Map(),
  pub readonly stocks: Map<Text, Set<Run>> = Map(),
  pub readonly all_stock: Set<Run> = Set(),
}
  claim every ad: Size { @paragraphs.has(ad) == @descriptions.has(ad) }
  claim every run: Run {
    @all_stock.has(run) == any _, runs in @stocks { runs.has(run) }
  }

pub fn Corpus.new() -> Corpus { Corpus {} }

spec fn has_stock_for(
  a: Size,
  stocks: Map<Text, Set<Run>>,
  ads: [Summary],
  paragraphs: Map<Size, List<Paragraph>>,
) -> Bool {
  a < ads.size
    and paragraphs.has(a)
    and stocks.has(ads[a].advertiser)
    and every b, _ in paragraphs {
      if b < ads.size
          and ads[a].advertiser == ads[b].advertiser
          and stock.are_clearly_different(usage(a, ads, paragraphs), usage(b, ads, paragraphs)) {
        stock.has_shared_runs(
          stocks[ads[a].advertiser],
          usage(a, ads, paragraphs),
          usage(b, ads, paragraphs),
        )
      }
    }
}

// True if an advertiser's stock has whatever its ads for two clearly different jobs share.
pub spec fn Corpus.has_stock_of(self, ads: [Summary]) -> Bool {
  opaque

  every ad, _ in @paragraphs { has_stock_for(ad, @stocks, ads, @paragraphs) }
}

// True if it has the stock that its ads show, and no descriptions but these.
pub spec fn Corpus.has_some_of(self, survey: Survey, descriptions: Map<Key, Text>) -> Bool {
  opaque

  @has_stock_of(survey.summaries) and every at, description in @descriptions {
    at < survey.ads.size and descriptions.get(survey.ads[at].key) == description
  }
}

// True if it has all of them, too.
pub spec fn Corpus.has_all_of(self, survey: Survey, descriptions: Map<Key, Text>) -> Bool {
  @has_some_of(survey, descriptions)
    and every at, ad in survey.ads { @descriptions.get(at) == descriptions.get(ad.key) }
}

// Adds the descriptions that it lacks, and returns the ads whose matches may have changed.
pub fn Corpus.catch_up(edit self, survey: Survey, descriptions: Map<Key, Text>) -> List<Size> {
  proved require @has_some_of(survey, descriptions)

  claim @has_all_of(survey, descriptions)

  var more = Map<Size, Text>()
  for position, ad in survey.ads {
    invariant every at: Size {
      more.get(at)
        == if at < position and not @descriptions.has(at) {
          descriptions.get(survey.ads[at].key)
        } else {
          none
        }
    }

    if not @descriptions.has(position) and descriptions.get(ad.key) is some(description) {
      more[position] = description
    }
  }

  @add(survey.summaries, more)
}

// Adds ads that it doesn't have, and only looks for their advertisers' stock again. Returns the ads
// whose matches may have changed, which is all of them if any stock has.
pub fn Corpus.add(edit self, ads: [Summary], more: Map<Size, Text>) -> List<Size> {
  proved require @has_stock_of(ads),
    every ad, _ in more { ad < ads.size and not @paragraphs.has(ad) }

  claim every ad: Size {
    @descriptions.get(ad) == ((old @descriptions).get(ad) else more.get(ad))
  }

  claim every ad, own in old @paragraphs { identical(@paragraphs[ad], own) }
  claim every ad, description in more { identical(@paragraphs[ad], layout.paragraphs(description)) }
  claim @has_stock_of(ads)

  added = more.keys()
  advertisers = Set.of(added.map(ad => ads[ad].advertiser))
  add_paragraphs(edit @paragraphs, more)
  put_all(edit @descriptions, more)
  prove every ad, _ in @paragraphs {
    ad < ads.size
      and (advertisers.has(ads[ad].advertiser)
        or ((old @paragraphs).has(ad) and identical(@paragraphs[ad], (old @paragraphs)[ad])))
  }

  prove every ad, _ in @paragraphs {
    if not advertisers.has(ads[ad].advertiser) { has_stock_for(ad, @stocks, ads, @paragraphs) }
  } by {
    others_ads_change_nothing(ad, @stocks, ads, old @paragraphs, @paragraphs)
  }

  has_changed = update_stocks(edit @stocks, ads, @paragraphs, advertisers)
  @all_stock = pooled(@stocks)
  if has_changed { @paragraphs.keys() } else { added }
}

proof fn others_ads_change_nothing(
  a: Size,
  stocks: Map<Text, Set<Run>>,
  ads: [Summary],
  before: Map<Size, List<Paragraph>>,
  after: Map<Size, List<Paragraph>>,
) {
  require has_stock_for(a, stocks, ads, before) and after.has(a)
  require every b, own in after {
    if b < ads.size and ads[b].advertiser == ads[a].advertiser {
      before.has(b) and identical(before[b], own)
    }
  }

  claim has_stock_for(a, stocks, ads, after)

  prove every b, _ in after {
    if b < ads.size and ads[b].advertiser == ads[a].advertiser {
      identical(usage(b, ads, before), usage(b, ads, after))
    }
  }
}

fn add_paragraphs(edit paragraphs: Map<Size, List<Paragraph>>, more: Map<Size, Text>) {
  claim every ad: Size {
    more.has(ad) or identical(paragraphs.get(ad), (old paragraphs).get(ad))
  }

  claim every ad, description in more {
    paragraphs.has(ad) and identical(paragraphs[ad], layout.paragraphs(description))
  }

  for ad, description in more { paragraphs[ad] = layout.paragraphs(description) }
}

// Returns true if any of these advertisers' stock has changed.
fn update_stocks(
  edit stocks: Map<Text, Set<Run>>,
  ads: [Summary],
  paragraphs: Map<Size, List<Paragraph>>,
  advertisers: Set<Text>,
) -> Bool {
  proved require every ad, _ in paragraphs {
    ad < ads.size
      and (advertisers.has(ads[ad].advertiser) or has_stock_for(ad, stocks, ads, paragraphs))
  }

  claim every ad, _ in paragraphs { has_stock_for(ad, stocks, ads, paragraphs) }

  found = stock_by_advertiser(ads, paragraphs, advertisers)
  has_changed = found.any((advertiser, runs) => runs != (stocks.get(advertiser) else Set()))
  put_all(edit stocks, found)
  has_changed
}

fn stock_by_advertiser(
  ads: [Summary],
  paragraphs: Map<Size, List<Paragraph>>,
  advertisers: Set<Text>,
) -> Map<Text, Set<Run>> {
  require paragraphs.keys().all(ad => ad < ads.size)

  claim every advertiser, _ in result { advertisers.has(advertiser) }
  claim every ad, _ in paragraphs {
    ad < ads.size
      and if advertisers.has(ads[ad].advertiser) { has_stock_for(ad, result, ads, paragraphs) }
  }

  prove every ad, _ in paragraphs { paragraphs.keys().has(ad) and ad < ads.size }
  var stocks = Map<Text, Set<Run>>()
  by_advertiser = paragraphs.keys()
    .filter(ad => advertisers.has(ads[ad].advertiser))
    .group_by(ad => ads[ad].advertiser)
  for advertiser, positions in by_advertiser {
    invariant every done, own in by_advertiser {
      _rest.has(done) or (stocks.has(done) and has_stock_among(stocks[done], own, ads, paragraphs))
    }

    stocks[advertiser] = stock_among(positions, ads, paragraphs)
  }

  prove every ad, _ in paragraphs {
    ad < ads.size
      and if advertisers.has(ads[ad].advertiser) {
        by_advertiser.has(ads[ad].advertiser) and by_advertiser[ads[ad].advertiser].has(ad)
      }
  }

  stocks
}

spec fn has_stock_among(
  found: Set<Run>,
  positions: [Size],
  ads: [Summary],
  paragraphs: Map<Size, List<Paragraph>>,
) -> Bool {
  every a in positions, b in positions {
    if stock.are_clearly_different(usage(a, ads, paragraphs), usage(b, ads, paragraphs)) {
      stock.has_shared_runs(found, usage(a, ads, paragraphs), usage(b, ads, paragraphs))
    }
  }
}

fn stock_among(
  positions: [Size],
  ads: [Summary],
  paragraphs: Map<Size, List<Paragraph>>,
) -> Set<Run> {
  claim has_stock_among(result, positions, ads, paragraphs)

  stock.find(positions.map(ad => usage(ad, ads, paragraphs)))
}

fn usage(ad: Size, ads: [Summary], paragraphs: Map<Size, List<Paragraph>>) -> Usage {
  Usage { title: ads[ad].title, description: paragraphs[ad] }
}

fn pooled(stocks: Map<Text, Set<Run>>) -> Set<Run> {
  claim every run: Run {
    result.has(run) == any _, runs in stocks { runs.has(run) }
  }

  var all = Set<Run>()
  for _, runs in stocks { all.add_all(runs) }
  all
}

// Returns what's left of each of these ads that was read.
pub fn Corpus.wordings(self, among: Set<Size>) -> Map<Size, Wording> {
  claim every ad: Size { result.has(ad) == (among.has(ad) and @paragraphs.has(ad)) }
  claim @has_wordings(result)

  var found = Map<Size, Wording>()
  for ad in among {
    if @paragraphs.get(ad) is some(own) { found[ad] = Wording.of(own, @all_stock) }
  }

  found
}

// Each run that an ad is compared by has a word that's nobody's stock, wherever its lines break.
pub spec fn Corpus.has_wordings(self, found: Map<Size, Wording>) -> Bool {
  every ad, own in found {
    @paragraphs.has(ad)
      and identical(own, Wording.of(@paragraphs[ad], @all_stock))
      and every run in own.runs { stock_words.is_own_run(@paragraphs[ad], run, @all_stock) }
  }
}
