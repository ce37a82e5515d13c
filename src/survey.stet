// A run's ads, and what their summaries show: which are likely duplicates, and which of those the
// report depends on.
import ./ads { Ad, Key }
import ./collections { positions_where }
import ./likely { Pair }
import ./occupation { Occupation }
import ./summaries { Gap, Summary }
import ./titles { TitlesInUse }

// `summaries` is in the same order as `ads`, and a pair holds positions in both. An ad in another
// occupation is `set_aside`, until it turns out to share a vacancy with one in this.
pub type Survey {
  pub readonly ads: List<Ad>,
  pub readonly summaries: List<Summary>,
  pub readonly gap: Gap,
  pub readonly likely_pairs: List<Pair>,
  pub readonly occupation: Occupation,
  pub readonly set_aside: Set<Size>,
}
  claim @summaries.size == @ads.size
  claim every at, ad in @ads { identical(@summaries[at], Summary.of(ad)) }
  claim every a in 0..@ads.size, b in 0..a { @ads[a].key != @ads[b].key }
  claim every pair: Pair {
    @likely_pairs.has(pair) == likely.is_likely_pair(pair, @summaries, @gap)
  }
  claim every at, ad in @ads { not (@occupation.covers(ad) and @set_aside.has(at)) }
  claim if @occupation.words.is_empty() { @set_aside.is_empty() }

pub fn Survey.of(all: [Ad], gap: Gap, occupation: Occupation = Occupation {}) -> Survey {
  claim result.ads == ads.distinct(all) and result.gap == gap and result.occupation == occupation
  claim every at, ad in result.ads { result.set_aside.has(at) != occupation.covers(ad) }

  Survey.of_distinct(ads.distinct(all), gap, occupation)
}

fn Survey.of_distinct(take all: List<Ad>, gap: Gap, occupation: Occupation) -> Survey {
  proved require every a in 0..all.size, b in 0..a { all[a].key != all[b].key }

  all_summaries = all.map(ad => Summary.of(ad))
  likely_pairs = likely.pairs(all_summaries, gap)
  set_aside = positions_where(all, ad => not occupation.covers(ad))
  Survey { ads: all, summaries: all_summaries, gap, likely_pairs, occupation, set_aside }
}

// Whatever order the ads were listed in, the survey is the same, and so is all that comes from it.
pub proof fn page_order_is_ignored(
  one_order: [Ad],
  another: [Ad],
  gap: Gap,
  occupation: Occupation,
) {
  require is_permutation(one_order, another)

  claim if Survey.of(one_order, gap, occupation) returns one {
    if Survey.of(another, gap, occupation) returns other { identical(one, other) }
  }

  ads.page_order_is_ignored(one_order, another)
}

pub fn Survey.keys_of(self, positions: [Size]) -> List<Key> { positions.map(ad => @ads[ad].key) }

// True if the ad isn't set aside, and the other was posted early enough to be its original.
fn Survey.depends_on(self, ad: Size, other: Size) -> Bool {
  not @set_aside.has(ad) and @ads[other].posted <= @ads[ad].posted
}

// Returns the likely pairs that the report depends on. An original is needed whatever its title,
// or its repost would be counted as new.
pub fn Survey.needed_pairs(self) -> List<Pair> {
  claim if @occupation.words.is_empty() { result == @likely_pairs }
  claim every pair in result {
    not (@set_aside.has(pair.first) and @set_aside.has(pair.second))
  }

  // An ad that has the words is always compared with its likely originals.
  claim every pair in @likely_pairs {
    (a, b) = (@ads[pair.first], @ads[pair.second])
    if (@occupation.covers(a) and b.posted <= a.posted)
        or (@occupation.covers(b) and a.posted <= b.posted) {
      result.has(pair)
    }
  }

  @likely_pairs.filter(
    pair => @depends_on(pair.first, pair.second) or @depends_on(pair.second, pair.first)
  )
}

// Returns the likely duplicates that are set aside.
pub fn Survey.other_duplicates(self) -> Set<Size> {
  if @set_aside.is_empty() { return Set() }  // This only saves time.

  likely.ads_in(@likely_pairs).intersection(@set_aside)
}

// True if nothing has changed but which ads are set aside.
pub spec fn Survey.is_still(self, before: Survey) -> Bool {
  identical(self, Survey { ..before, set_aside: @set_aside })
}

// Stops setting these ads aside.
pub fn Survey.bring_back(edit self, positions: Set<Size>) {
  claim @is_still(old self)

  @set_aside = @set_aside.filter(ad => not positions.has(ad))
}

pub spec fn Survey.is_another_title_of(self, other: Int, ad: Int) -> Bool {
  0 <= other < @ads.size
    and 0 <= ad < @ads.size
    and @summaries[other].advertiser == @summaries[ad].advertiser
    and @summaries[other].title != @summaries[ad].title
}

// Returns the titles of all the ads, and of those that were read.
pub fn Survey.titles_in_use(self, descriptions: Map<Key, Text>) -> (TitlesInUse, TitlesInUse) {
  var all_titles = TitlesInUse(), read_titles = TitlesInUse()
  for at, summary in @summaries {
    invariant every ad, own in @summaries {
      all_titles.has_other_than(own.advertiser, own.title)
        == any other in 0..at { @is_another_title_of(other, ad) }
    }

    invariant every ad, own in @summaries {
      read_titles.has_other_than(own.advertiser, own.title) == any other in 0..at {
        @is_another_title_of(other, ad) and descriptions.has(@ads[other].key)
      }
    }

    all_titles.add(summary.advertiser, summary.title)
    if descriptions.has(@ads[at].key) { read_titles.add(summary.advertiser, summary.title) }
  }

  (all_titles, read_titles)
}
