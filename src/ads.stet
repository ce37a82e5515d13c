// A job ad as its summary describes it, whichever service it came from.
import time

pub type Source = board | partner

// Names one ad. The two services choose their ids separately, so an id alone isn't enough.
pub data Key { source: Source, id: Text }

// A region is a city or a district, such as Sydney. Agencies often leave the suburb out.
pub data Place { state: Text, region: Text, suburb: Text? = none }

// A range of yearly pay, in cents.
pub data Pay { low: Size, high: Size } where low <= high

pub data Ad {
  key: Key,
  posted: time.Date,
  closes: time.Date?,  // the last day that it's listed, or none if it has no end yet
  advertiser: Text,
  title: Text,
  teaser: Text,
  place: Place,
  pay: Pay?,
  has_odd_pay: Bool = false,       // its pay made no sense, and is taken as none
  odd_closing: time.Date? = none,  // a closing date that it gave, which is before it's posted
  is_delisted: Bool = false,       // only an earlier run listed it
} where posted <= (closes else posted)

// Takes the closing date that a service states. Returns the day that the ad is taken to close, and
// the stated one if that was too early.
pub fn read_closing(posted: time.Date, stated: time.Date?) -> (time.Date?, time.Date?) {
  claim result.0 == if stated is some(day) and day < posted { some(posted) } else { stated }
  claim result.1 == if result.0 == stated { none } else { stated }

  if stated is some(day) and day < posted { (posted, day) } else { (stated, none) }
}

// Says what made no sense in the ad, if anything did.
pub fn Ad.warning(self) -> LogLine? {
  claim (result is not none) == (@has_odd_pay or @odd_closing is not none)

  pay: LogLine = "its pay isn't any known range of dollars, and is taken as none"
  closing: LogLine = "its closing date is too early, and is taken as the day it's posted"
  oddities: LogLine = match (@has_odd_pay, @odd_closing is not none) {
    (false, false) => return none
    (true, false) => pay
    (false, true) => closing
    (true, true) => "{pay}; {closing}"
  }

  "{@key.source}/{@key.id}: {oddities}"
}

pub fn Key.order(self) -> (Int, Str) { (Int(@source), @id) }

// Has every field in it, so that two ads only tie if they're the same.
data Order is Ordered {
  key: (Int, Str),
  posted: time.Date,
  closes: (Bool, time.Date),
  words: (Str, Str, Str),
  place: (Str, Str, Bool, Str),
  pay: (Bool, Int, Int),
  oddities: (Bool, Bool, time.Date),
  is_delisted: Bool,
}

fn Ad.order(self) -> Order {
  Order {
    key: @key.order(),
    posted: @posted,
    closes: (@closes is none, @closes else @posted),
    words: (@advertiser, @title, @teaser),
    place: (@place.state, @place.region, @place.suburb is none, @place.suburb else ""),
    pay: if @pay is some(pay) { (false, pay.low, pay.high) } else { (true, 0, 0) },
    oddities: (@has_odd_pay, @odd_closing is not none, @odd_closing else @posted),
    is_delisted: @is_delisted,
  }
}

fn in_order(ads: [Ad]) -> List<Ad> { ads.sorted_by(ad => ad.order()) }

// Returns each ad once, in the order of their keys. All later steps work from this list, which is
// why the order of the pages can't matter to them.
//
// An ad that's edited while the pages are being read may come in two versions. The one that's kept
// is chosen by what they say, and not by which came first.
pub fn distinct(all: [Ad]) -> List<Ad> {
  claim every ad in all { result.any(kept => kept.key == ad.key) }
  claim every ad in result { all.has(ad) }
  claim every a in 0..result.size, b in 0..a { result[a].key != result[b].key }

  one_for_each_key(in_order(all))
}

fn one_for_each_key(ads: [Ad]) -> List<Ad> {
  claim every ad in ads { result.any(kept => kept.key == ad.key) }
  claim every ad in result { ads.has(ad) }
  claim every a in 0..result.size, b in 0..a { result[a].key != result[b].key }

  var kept = List<Ad>(), seen = Set<Key>()
  for ad in ads {
    if seen.has(ad.key) { continue }

    seen.add(ad.key)
    kept.push(ad)
  }

  kept
}

pub proof fn page_order_is_ignored(one_order: [Ad], another: [Ad]) {
  require is_permutation(one_order, another)

  claim distinct(one_order) == distinct(another)

  first = in_order(one_order)
  second = in_order(another)
  prove is_permutation(first, second)
  prove every i in 1..second.size {
    second[i - 1].order() < second[i].order() or identical(second[i - 1], second[i])
  } by {
    // Naming the order first spares the prover a long search.
    prove not (second[i].order() < second[i - 1].order())
    only_the_same_ads_tie(second[i - 1], second[i])
  }

  permutation_sorted(first, second, (a, b) => a.order() < b.order())
  prove identical(first, second)
}

proof fn only_the_same_ads_tie(a: Ad, b: Ad) {
  claim a.order() < b.order() or b.order() < a.order() or identical(a, b)
}
