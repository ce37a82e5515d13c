// What earlier runs have saved about this run's ads. With no store, that's nothing.
import time
import ./ads { Ad, Key }

pub data Known {
  delisted: List<Ad> = [],
  first_posted: Map<Key, time.Date> = Map(),  // each listed ad's date from before its bumps
  settled: Set<Key> = Set(),                  // the ads that aren't to be asked for
  // the last that was saved, even if the ad has changed since
  descriptions: Map<Key, Text> = Map(),
}

// Returns the ads to group and count: the listed ones, each from its first date, and the delisted.
pub fn Known.all_ads(self, listed: [Ad]) -> List<Ad> {
  claim result.size == listed.size + @delisted.size and result[listed.size..] == @delisted
  claim every at, ad in listed { result[at] == Ad { ..ad, posted: result[at].posted } }
  claim every at, ad in listed {
    result[at].posted == (@first_posted.get(ad.key) else ad.posted)
  }

  listed.map(ad => Ad { ..ad, posted: @first_posted.get(ad.key) else ad.posted }) + @delisted
}

// True if the ad can't be asked for, and no description of it was saved.
pub fn Known.is_lost(self, ad: Ad) -> Bool { ad.is_delisted and not @descriptions.has(ad.key) }

// Returns those of these ads that have to be asked for.
pub fn Known.unsettled(self, keys: [Key]) -> List<Key> { keys.filter(key => not @settled.has(key)) }

// Returns how much of --max-details it takes to read these ads.
pub fn Known.cost(self, keys: [Key]) -> Size { keys.count(key => not @settled.has(key)) }
