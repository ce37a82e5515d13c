// The ads that runs have listed, how they've been bumped, and which have an answer that's still
// good.
import bytes { Bytes }
import time
import ./ads { Ad, Key }
import ./summaries { Gap, Summary }
import ./weeks { Period }

// The latest version of an ad, and the latest days on which the search of any run that listed it
// began and ended.
pub data Listing { ad: Ad, last_start: time.Date, last_sunday: time.Date }

// One thing that a run learned. An answer is about the latest version of its ad before it, and has
// no description if the ad was withdrawn.
pub type Entry = listed(Listing) | answered(Key, Text?)

pub Entry is Bytes { is_saved = true }

// A move to a later posting date, which was `wait` days after the ad's last day.
data Bump { old_date: time.Date, wait: Int }

// `answered` has the ads that haven't changed since their last answer. `bumps` has each ad's moves,
// oldest first, however long they waited, since each run has its own gap.
pub type Catalog {
  listings: Map<Key, Listing> = Map(),
  answered: Set<Key> = Set(),
  bumps: Map<Key, List<Bump>> = Map(),
}
  claim every key, saved in @listings { saved.ad.key == key }

pub fn Catalog.new() -> Catalog { Catalog {} }

pub fn Catalog.apply(edit self, entry: Entry) {
  // An answer is good from when it's saved until another version of its ad is.
  claim every key: Key {
    @has_answer(key) == match entry {
      :answered(answered, _) => key == answered or (old self).has_answer(key)
      :listed(listing) => (old self).has_answer(key)
        and (key != listing.ad.key or (old @listings).get(key)?.ad == listing.ad)
    }
  }

  // An ad that's bumped within the gap, or keeps its date, is still taken to be as old as it was.
  // Any other is as new as it says.
  claim if entry is :listed(now) and (old @listings).get(now.ad.key) is some(before) {
    every gap: Gap {
      @first_posted(now.ad, gap)
        == if before.is_continued_by(now.ad, gap) {
          (old self).first_posted(before.ad, gap)
        } else {
          now.ad.posted
        }
    }
  }

  match entry {
    :answered(key, _) => _ = @answered.add(key)
    :listed(listing) => {
      key = listing.ad.key
      if @listings.get(key)?.ad != listing.ad {
        @answered.swap_remove(key)
        @note_change(listing.ad)
      }

      @listings[key] = listing
    }
  }
}

spec fn Listing.is_continued_by(self, next: Ad, gap: Gap) -> Bool {
  if next == @ad { return true }

  last_day = (@ad.closes else @last_sunday).day_number()
  have_same_advertiser_title_and_place(@ad, next)
    and (next.posted == @ad.posted
      or (next.posted > @ad.posted and next.posted.day_number() <= last_day + gap))
}

fn Catalog.note_change(edit self, ad: Ad) {
  claim if @listings.get(ad.key) is some(saved) {
    every gap: Gap {
      @first_posted(ad, gap)
        == if saved.is_continued_by(ad, gap) {
          (old self).first_posted(saved.ad, gap)
        } else {
          ad.posted
        }
    }
  }

  before = @listings.get(ad.key) else return
  if ad.posted < before.ad.posted or not have_same_advertiser_title_and_place(before.ad, ad) {
    @bumps.swap_remove(ad.key)
  } else if ad.posted > before.ad.posted {
    wait = time.days_between(before.ad.closes else before.last_sunday, ad.posted)
    edit bumps = @bumps.get_or_insert(ad.key, [])
    spec earlier = bumps
    bumps.push(Bump { old_date: before.ad.posted, wait })
    prove bumps[..bumps.size - 1] == earlier
    prove every gap: Gap {
      traced_back(bumps, ad.posted, gap)
        == if wait > gap { ad.posted } else { traced_back(earlier, before.ad.posted, gap) }
    }
  }
}

fn have_same_advertiser_title_and_place(one: Ad, other: Ad) -> Bool {
  (a, b) = (Summary.of(one), Summary.of(other))
  a.advertiser == b.advertiser
    and a.title == b.title
    and a.region == b.region
    and a.suburb == b.suburb
}

// Takes the latest version of an ad, and goes back through its bumps while they're within the gap.
pub fn Catalog.first_posted(self, ad: Ad, gap: Gap) -> time.Date {
  bumps = @bumps.get(ad.key) else return ad.posted
  date_before(bumps, ad.posted, gap)
}

spec fn traced_back(bumps: [Bump], posted: time.Date, gap: Gap) -> time.Date {
  last = bumps.last() else return posted
  if last.wait > gap { posted } else { traced_back(bumps[..bumps.size - 1], last.old_date, gap) }
}

fn date_before(bumps: [Bump], posted: time.Date, gap: Gap) -> time.Date {
  claim result == traced_back(bumps, posted, gap)

  var date = posted
  for at, bump in reverse bumps {
    invariant traced_back(bumps[..at], date, gap) == traced_back(bumps, posted, gap)

    if bump.wait > gap { break }
    date = bump.old_date
  }

  date
}

// Returns what there is to save about an ad that a run has listed, unless it's nothing new.
pub fn Catalog.news_of(self, ad: Ad, searched: Period) -> Entry? {
  var listing = Listing { ad, last_start: searched.first, last_sunday: searched.last }
  if @listings.get(ad.key) is some(saved) {
    listing.last_start = max(listing.last_start, saved.last_start)
    listing.last_sunday = max(listing.last_sunday, saved.last_sunday)
    if listing == saved { return none }
  }

  :listed(listing)
}

pub fn Catalog.has_answer(self, key: Key) -> Bool { @answered.has(key) }

// Returns the saved ads that aren't `listed` now, but are taken to have been up in the period.
pub fn Catalog.delisted(self, listed: Set<Key>, searched: Period, gap: Gap) -> List<Ad> {
  claim every ad in result {
    ad.is_delisted and not listed.has(ad.key) and searched.has_listing_of(ad)
  }

  claim every ad in result {
    any _, saved in @listings { @backdated(saved, gap).delisted(searched) == ad }
  }

  @listings.filter_map((_, saved) => {
    if listed.has(saved.ad.key) { none } else { @backdated(saved, gap).delisted(searched) }
  })
}

fn Catalog.backdated(self, saved: Listing, gap: Gap) -> Listing {
  Listing { ..saved, ad: Ad { ..saved.ad, posted: @first_posted(saved.ad, gap) } }
}

fn Listing.delisted(self, searched: Period) -> Ad? {
  claim if result is some(gone) { gone == Ad { ..@ad, closes: gone.closes, is_delisted: true } }

  // It closes on its own closing date or the last Sunday, whichever is earlier.
  claim if result is some(gone) and @ad.posted <= @last_sunday {
    gone.closes == if @ad.closes is some(day) and day < @last_sunday { day } else { @last_sunday }
  }

  // It's kept if it was up by both of those, unless its closing date was too early.
  claim if @ad.odd_closing is none
      and searched.has_listing_of(@ad)
      and @last_sunday >= searched.first {
    result is not none
  }

  // An ad never comes back in a period for which its own dates would have left it unlisted.
  claim if result is some(gone) {
    searched.has_listing_of(@ad) and searched.has_listing_of(gone)
  }

  // Only a service that lists ads from after the period can put the Sunday before the posting.
  closes = max(min(@ad.closes else @last_sunday, @last_sunday), @ad.posted)
  if @ad.posted > searched.last or closes < searched.first { return none }

  // Its service may go by a closing date that's too early, and then it's missing for that alone.
  if @ad.odd_closing is some(stated) and @last_start <= stated < searched.first { return none }

  Ad { ..@ad, closes, is_delisted: true }
}
