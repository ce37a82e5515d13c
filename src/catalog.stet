// The ads that runs have listed, and which of them have an answer that's still good.
import bytes { Bytes }
import time
import ./ads { Ad, Key }
import ./weeks { Period }

// The latest version of an ad, and the latest days on which the search of any run that listed it
// began and ended.
pub data Listing { ad: Ad, last_start: time.Date, last_sunday: time.Date }

// One thing that a run learned. An answer is about the latest version of its ad before it, and has
// no description if the ad was withdrawn.
pub type Entry = listed(Listing) | answered(Key, Text?)

pub Entry is Bytes { is_saved = true }

// `answered` has the ads that haven't changed since their last answer.
pub type Catalog { listings: Map<Key, Listing> = Map(), answered: Set<Key> = Set() }

pub fn Catalog.new() -> Catalog { Catalog {} }

pub fn Catalog.apply(edit self, entry: Entry) {
  // An answer is good from when it's saved until another version of its ad is.
  claim every key: Key {
    @has_answer(key) == match entry {
      :answered(answered, _) => key == answered or (old self).has_answer(key)
      :listed(listing) => (old self).has_answer(key)
        and (key != listing.ad.key or (old @listings).get(key)?.ad == listing.ad)
    }
  }

  match entry {
    :answered(key, _) => _ = @answered.add(key)
    :listed(listing) => {
      key = listing.ad.key
      if @listings.get(key)?.ad != listing.ad { @answered.swap_remove(key) }
      @listings[key] = listing
    }
  }
}

// Returns what there is to save about an ad that a run has listed, unless it's nothing new.
pub fn Catalog.news_of(self, ad: Ad, searched: Period) -> Entry? {
  var listing = Listing { ad, last_start: searched.first, last_sunday: searched.last }
  if @listings.get(ad.key) is some(saved) {
    listing.last_start = max(listing.last_start, saved.last_start)
    listing.last_sunday = max(listing.last_sunday, saved.last_sunday)
    if listing == saved { return none }
  }

  :listed(listing)
}

pub fn Catalog.has_answer(self, key: Key) -> Bool { @answered.has(key) }

// Returns the saved ads that aren't `listed` now, but are taken to have been up in the period.
pub fn Catalog.delisted(self, listed: Set<Key>, searched: Period) -> List<Ad> {
  claim every ad in result {
    ad.is_delisted and not listed.has(ad.key) and searched.has_listing_of(ad)
  }

  claim every ad in result {
    any _, saved in @listings { saved.delisted(searched) == ad }
  }

  @listings.filter_map((_, saved) => {
    if listed.has(saved.ad.key) { none } else { saved.delisted(searched) }
  })
}

fn Listing.delisted(self, searched: Period) -> Ad? {
  claim if result is some(gone) { gone == Ad { ..@ad, closes: gone.closes, is_delisted: true } }

  // It closes on its own closing date or the last Sunday, whichever is earlier.
  claim if result is some(gone) and @ad.posted <= @last_sunday {
    gone.closes == if @ad.closes is some(day) and day < @last_sunday { day } else { @last_sunday }
  }

  // It's kept if it was up by both of those, unless its closing date was too early.
  claim if @ad.odd_closing is none
      and searched.has_listing_of(@ad)
      and @last_sunday >= searched.first {
    result is not none
  }

  // An ad never comes back in a period for which its own dates would have left it unlisted.
  claim if result is some(gone) {
    searched.has_listing_of(@ad) and searched.has_listing_of(gone)
  }

  // Only a service that lists ads from after the period can put the Sunday before the posting.
  closes = max(min(@ad.closes else @last_sunday, @last_sunday), @ad.posted)
  if @ad.posted > searched.last or closes < searched.first { return none }

  // Its service may go by a closing date that's too early, and then it's missing for that alone.
  if @ad.odd_closing is some(stated) and @last_start <= stated < searched.first { return none }

  Ad { ..@ad, closes, is_delisted: true }
}
