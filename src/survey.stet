// The whole job apart from the calls: from the ads that were listed, to the ones worth reading, and
// then to vacancies.
import ./ads { Ad, Key }
import ./budget
import ./collections { positions_where }
import ./known { Known }
import ./likely { Pair }
import ./occupation { Occupation }
import ./quotes { Quote }
import ./summaries { Gap, Summary }
import ./titles { TitlesInUse }

// `summaries` is in the same order as `ads`, and a pair holds positions in both. An ad in another
// occupation is `set_aside`, until it turns out to share a vacancy with one in this.
pub type Survey {
  pub readonly ads: List<Ad>,
  pub readonly summaries: List<Summary>,
  pub readonly gap: Gap,
  pub readonly likely_pairs: List<Pair>,
  pub readonly occupation: Occupation,
  pub readonly set_aside: Set<Size>,
}
  claim @summaries.size == @ads.size
  claim every at, ad in @ads { identical(@summaries[at], Summary.of(ad)) }
  claim every a in 0..@ads.size, b in 0..a { @ads[a].key != @ads[b].key }
  claim every pair: Pair {
    @likely_pairs.has(pair) == likely.is_likely_pair(pair, @summaries, @gap)
  }
  claim every at, ad in @ads { not (@occupation.covers(ad) and @set_aside.has(at)) }
  claim if @occupation.words.is_empty() { @set_aside.is_empty() }

pub fn Survey.of(listed: [Ad], gap: Gap, occupation: Occupation = Occupation {}) -> Survey {
  claim result.ads == ads.distinct(listed) and result.gap == gap and result.occupation == occupation
  claim every at, ad in result.ads { result.set_aside.has(at) != occupation.covers(ad) }

  Survey.of_distinct(ads.distinct(listed), gap, occupation)
}

fn Survey.of_distinct(take all: List<Ad>, gap: Gap, occupation: Occupation) -> Survey {
  proved require every a in 0..all.size, b in 0..a { all[a].key != all[b].key }

  all_summaries = all.map(ad => Summary.of(ad))
  likely_pairs = likely.pairs(all_summaries, gap)
  set_aside = positions_where(all, ad => not occupation.covers(ad))
  Survey { ads: all, summaries: all_summaries, gap, likely_pairs, occupation, set_aside }
}

// Whatever order the ads were listed in, the survey is the same, and so is all that comes from it.
pub proof fn page_order_is_ignored(
  one_order: [Ad],
  another: [Ad],
  gap: Gap,
  occupation: Occupation,
) {
  require is_permutation(one_order, another)

  claim if Survey.of(one_order, gap, occupation) returns one {
    if Survey.of(another, gap, occupation) returns other { identical(one, other) }
  }

  ads.page_order_is_ignored(one_order, another)
}

// True if the ad isn't set aside, and the other was posted early enough to be its original.
fn Survey.depends_on(self, ad: Size, other: Size) -> Bool {
  not @set_aside.has(ad) and @ads[other].posted <= @ads[ad].posted
}

// Returns the likely pairs that the report depends on. An original is needed whatever its title,
// or its repost would be counted as new.
pub fn Survey.needed_pairs(self) -> List<Pair> {
  claim if @occupation.words.is_empty() { result == @likely_pairs }
  claim every pair in result {
    not (@set_aside.has(pair.first) and @set_aside.has(pair.second))
  }

  // An ad that has the words is always compared with its likely originals.
  claim every pair in @likely_pairs {
    (a, b) = (@ads[pair.first], @ads[pair.second])
    if (@occupation.covers(a) and b.posted <= a.posted)
        or (@occupation.covers(b) and a.posted <= b.posted) {
      result.has(pair)
    }
  }

  @likely_pairs.filter(
    pair => @depends_on(pair.first, pair.second) or @depends_on(pair.second, pair.first)
  )
}

// Returns the likely duplicates that are set aside.
fn Survey.other_duplicates(self) -> Set<Size> {
  if @set_aside.is_empty() { return Set() }  // This only saves time.

  likely.ads_in(@likely_pairs).intersection(@set_aside)
}

// True if nothing has changed but which ads are set aside.
pub spec fn Survey.is_still(self, before: Survey) -> Bool {
  identical(self, Survey { ..before, set_aside: @set_aside })
}

// Stops setting these ads aside.
pub fn Survey.bring_back(edit self, positions: Set<Size>) {
  claim @is_still(old self)

  @set_aside = @set_aside.filter(ad => not positions.has(ad))
}

// Returns the ads to compare that aren't `chosen` yet, including those whose answers are saved.
pub fn Survey.ads_to_read(
  self,
  max_details: Size?,
  known: Known = Known {},
  chosen: [Key] = [],
  unaffected: Set<Size> = Set(),
) -> List<Key> {
  claim if max_details is some(limit) { known.cost(result) <= max(limit - known.cost(chosen), 0) }
  claim if max_details is none {
    every pair in @needed_pairs() {
      pair.is_among(unaffected)
        or ((chosen.has(@ads[pair.first].key) or result.has(@ads[pair.first].key))
          and (chosen.has(@ads[pair.second].key) or result.has(@ads[pair.second].key)))
    }
  }

  tried = Set.of(chosen)
  room = max_details.map(limit => Size(max(limit - known.cost(chosen), 0)))
  free = positions_where(@ads, ad => known.settled.has(ad.key) or tried.has(ad.key))
  lost = positions_where(@ads, ad => known.is_lost(ad))
  wanted = budget.choose(
    @summaries,
    @needed_pairs(),
    room,
    free,
    lost,
    @other_duplicates(),
    unaffected,
  ).keys()
  keys = wanted.map(ad => @ads[ad].key)
  prove every at, ad in wanted {
    free.has(ad) == (known.settled.has(keys[at]) or tried.has(keys[at]))
  }

  prove keys.count(key => not tried.has(key) and not known.settled.has(key))
    == wanted.count(ad => not free.has(ad))
  untried = keys.filter(key => not tried.has(key))
  prove every key in keys { chosen.has(key) or untried.has(key) }
  prove every ad in wanted { chosen.has(@ads[ad].key) or untried.has(@ads[ad].key) }
  prove if max_details is none {
    every pair in @needed_pairs() {
      pair.is_among(unaffected) or (wanted.has(pair.first) and wanted.has(pair.second))
    }
  }

  untried
}

// Takes the ads that have just been chosen, or are no longer set aside. Returns those whose pairs
// and samples needn't be chosen again, since their advertisers have none of these, nor a likely
// duplicate of one.
pub fn Survey.unaffected_by(self, news: [Key]) -> Set<Size> {
  keys = Set.of(news)
  fresh = positions_where(@ads, ad => keys.has(ad.key))
  near =
    likely.ads_in(@likely_pairs.filter(pair => fresh.has(pair.first) or fresh.has(pair.second)))
  affected = Set.of(fresh.union(near).map(ad => @summaries[ad].advertiser))
  positions_where(@summaries, summary => not affected.has(summary.advertiser))
}

// Returns the ads to read next, in place of stock samples that were chosen but withdrawn.
pub fn Survey.replacements(
  self,
  chosen: [Key],
  descriptions: Map<Key, Text>,
  max_details: Size?,
  known: Known = Known {},
  unaffected: Set<Size> = Set(),
) -> List<Key> {
  claim if max_details is some(limit) { known.cost(result) <= max(limit - known.cost(chosen), 0) }

  (tried, withdrawn) = @tried_and_withdrawn(chosen, descriptions)
  lost = positions_where(@ads, ad => known.is_lost(ad))
  wanted = budget.replacements(
    @summaries,
    @needed_pairs().filter(pair => not pair.is_among(unaffected)),
    tried,
    withdrawn.difference(unaffected),
    lost,
    @other_duplicates(),
  ).map(ad => @ads[ad].key)
  limit = max_details else return wanted
  known.affordable(wanted, limit - known.cost(chosen))
}

// Returns the positions of the chosen ads, in order, and of those that have no description.
fn Survey.tried_and_withdrawn(
  self,
  chosen: [Key],
  descriptions: Map<Key, Text>,
) -> (Set<Size>, Set<Size>) {
  var positions = Map<Key, Size>()
  for at, ad in @ads { positions[ad.key] = at }

  tried = Set.of(chosen.map(key => positions[key]))
  (tried, tried.filter(ad => not descriptions.has(@ads[ad].key)))
}

// Returns the ads to read next, to show the stock of the advertisers that are quoted.
pub fn Survey.quoted_samples(
  self,
  quotes: Set<Quote>,
  chosen: [Key],
  descriptions: Map<Key, Text>,
  max_details: Size?,
  known: Known,
) -> List<Key> {
  claim if max_details is some(limit) { known.cost(result) <= max(limit - known.cost(chosen), 0) }

  (tried, withdrawn) = @tried_and_withdrawn(chosen, descriptions)
  wanted = budget.quoted_samples(
    @summaries,
    @needed_pairs(),
    Set.of(quotes.map(quote => quote.advertiser)),
    tried,
    withdrawn,
    positions_where(@ads, ad => known.is_lost(ad)),
    @other_duplicates(),
  ).map(ad => @ads[ad].key)
  limit = max_details else return wanted
  known.affordable(wanted, limit - known.cost(chosen))
}

// Returns the occupation's other ads that have no answer, as far as the limit allows once the
// chosen ones are read.
pub fn Survey.ads_to_read_ahead(
  self,
  chosen: [Key],
  max_details: Size?,
  known: Known,
) -> List<Key> {
  claim if max_details is some(limit) { result.size <= max(limit - known.cost(chosen), 0) }
  claim every key in result { not known.settled.has(key) and not chosen.has(key) }
  claim every key in result { @ads.any(ad => ad.key == key and @occupation.covers(ad)) }
  claim if max_details is none {
    every ad in @ads {
      if @occupation.covers(ad) {
        known.settled.has(ad.key) or chosen.has(ad.key) or result.has(ad.key)
      }
    }
  }

  tried = Set.of(chosen)
  var others = @ads.filter(
    ad => @occupation.covers(ad) and not (known.settled.has(ad.key) or tried.has(ad.key))
  )
  others.sort_by(ad => (-ad.posted.day_number(), ad.key.order()))
  if max_details is some(limit) { others.truncate(max(limit - known.cost(chosen), 0)) }
  others.map(ad => ad.key)
}

pub spec fn Survey.is_another_title_of(self, other: Int, ad: Int) -> Bool {
  0 <= other < @ads.size
    and 0 <= ad < @ads.size
    and @summaries[other].advertiser == @summaries[ad].advertiser
    and @summaries[other].title != @summaries[ad].title
}

// Returns the titles of all the ads, and of those that were read.
pub fn Survey.titles_in_use(self, descriptions: Map<Key, Text>) -> (TitlesInUse, TitlesInUse) {
  var all_titles = TitlesInUse(), read_titles = TitlesInUse()
  for at, summary in @summaries {
    invariant every ad, own in @summaries {
      all_titles.has_other_than(own.advertiser, own.title)
        == any other in 0..at { @is_another_title_of(other, ad) }
    }

    invariant every ad, own in @summaries {
      read_titles.has_other_than(own.advertiser, own.title) == any other in 0..at {
        @is_another_title_of(other, ad) and descriptions.has(@ads[other].key)
      }
    }

    all_titles.add(summary.advertiser, summary.title)
    if descriptions.has(@ads[at].key) { read_titles.add(summary.advertiser, summary.title) }
  }

  (all_titles, read_titles)
}
