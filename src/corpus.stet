// The descriptions that were read, the stock that they show, and what's left of each without it.
import ./stock { Usage }
import ./stock_words
import ./summaries { Summary }
import ./wording { Wording }
import ./words { Paragraph, Run }

// `stocks` is by advertiser, and the other maps are by the ad's position. Agencies quote employers,
// so `all_stock` pools every advertiser's stock, and it's removed from every ad.
pub type Corpus {
  pub readonly descriptions: Map<Size, Text>,
  pub readonly texts: Map<Size, List<Paragraph>>,
  pub readonly stocks: Map<Text, Set<Run>>,
  pub readonly all_stock: Set<Run>,
  pub readonly wordings: Map<Size, Wording>,
}
  claim every ad: Size {
    @texts.has(ad) == @descriptions.has(ad) and @wordings.has(ad) == @texts.has(ad)
  }
  claim every run: Run {
    @all_stock.has(run) == any _, runs in @stocks { runs.has(run) }
  }

  // Each run that an ad is compared by has a word that's nobody's stock, wherever its lines break.
  claim every ad, own in @wordings {
    @texts.has(ad) and every run in own.runs { stock_words.is_own_run(@texts[ad], run, @all_stock) }
  }

spec fn has_stock_of_every_two(
  stocks: Map<Text, Set<Run>>,
  ads: [Summary],
  texts: Map<Size, List<Paragraph>>,
) -> Bool {
  every a, _ in texts {
    a < ads.size and stocks.has(ads[a].advertiser) and every b, _ in texts {
      if b < ads.size
          and ads[a].advertiser == ads[b].advertiser
          and stock.are_clearly_different(usage(a, ads, texts), usage(b, ads, texts)) {
        stock.has_shared_runs(stocks[ads[a].advertiser], usage(a, ads, texts), usage(b, ads, texts))
      }
    }
  }
}

// True if an advertiser's stock has whatever its ads for two clearly different jobs share.
pub spec fn Corpus.has_stock_of(self, ads: [Summary]) -> Bool {
  has_stock_of_every_two(@stocks, ads, @texts)
}

pub fn Corpus.of(ads: [Summary], take descriptions: Map<Size, Text>) -> Corpus {
  claim identical(result.descriptions, old descriptions)
  claim every ad, text in result.texts {
    identical(text, words.paragraphs(result.descriptions[ad]))
  }

  claim identical(result.stocks, stock_by_advertiser(ads, result.texts))
  claim result.has_stock_of(ads)
  claim every ad, own in result.wordings {
    identical(own, Wording.of(result.texts[ad], result.all_stock))
  }

  texts = split(descriptions)
  stocks = stock_by_advertiser(ads, texts)
  all_stock = pooled(stocks)
  wordings = without_stock(texts, all_stock)
  Corpus { descriptions, texts, stocks, all_stock, wordings }
}

fn split(descriptions: Map<Size, Text>) -> Map<Size, List<Paragraph>> {
  claim every ad: Size { result.has(ad) == descriptions.has(ad) }
  claim every ad, text in result { identical(text, words.paragraphs(descriptions[ad])) }

  var texts = Map<Size, List<Paragraph>>()
  for ad, description in descriptions { texts[ad] = words.paragraphs(description) }
  texts
}

fn stock_by_advertiser(ads: [Summary], texts: Map<Size, List<Paragraph>>) -> Map<Text, Set<Run>> {
  require texts.keys().all(ad => ad < ads.size)

  claim has_stock_of_every_two(result, ads, texts)

  prove every ad, _ in texts { texts.keys().has(ad) and ad < ads.size }
  var stocks = Map<Text, Set<Run>>()
  by_advertiser = texts.keys().group_by(ad => ads[ad].advertiser)
  for advertiser, positions in by_advertiser {
    invariant every done, own in by_advertiser {
      _rest.has(done) or (stocks.has(done) and has_stock_among(stocks[done], own, ads, texts))
    }

    stocks[advertiser] = stock_among(positions, ads, texts)
  }

  prove every ad, _ in texts {
    ad < ads.size
      and by_advertiser.has(ads[ad].advertiser)
      and by_advertiser[ads[ad].advertiser].has(ad)
  }

  stocks
}

spec fn has_stock_among(
  found: Set<Run>,
  positions: [Size],
  ads: [Summary],
  texts: Map<Size, List<Paragraph>>,
) -> Bool {
  every a in positions, b in positions {
    if stock.are_clearly_different(usage(a, ads, texts), usage(b, ads, texts)) {
      stock.has_shared_runs(found, usage(a, ads, texts), usage(b, ads, texts))
    }
  }
}

fn stock_among(positions: [Size], ads: [Summary], texts: Map<Size, List<Paragraph>>) -> Set<Run> {
  claim has_stock_among(result, positions, ads, texts)

  stock.find(positions.map(ad => usage(ad, ads, texts)))
}

fn usage(ad: Size, ads: [Summary], texts: Map<Size, List<Paragraph>>) -> Usage {
  Usage { title: ads[ad].title, description: texts[ad] }
}

fn pooled(stocks: Map<Text, Set<Run>>) -> Set<Run> {
  claim every run: Run {
    result.has(run) == any _, runs in stocks { runs.has(run) }
  }

  var all = Set<Run>()
  for _, runs in stocks { all.add_all(runs) }
  all
}

fn without_stock(texts: Map<Size, List<Paragraph>>, all_stock: Set<Run>) -> Map<Size, Wording> {
  claim every ad: Size { result.has(ad) == texts.has(ad) }
  claim every ad, own in result { identical(own, Wording.of(texts[ad], all_stock)) }
  claim every ad, own in result {
    every run in own.runs { stock_words.is_own_run(texts[ad], run, all_stock) }
  }

  var wordings = Map<Size, Wording>()
  for ad, text in texts {
    invariant every done, own in wordings {
      texts.has(done)
        and identical(own, Wording.of(texts[done], all_stock))
        and every run in own.runs { stock_words.is_own_run(texts[done], run, all_stock) }
    }

    invariant every done, _ in texts { _rest.has(done) or wordings.has(done) }

    wordings[ad] = Wording.of(text, all_stock)
  }

  wordings
}
