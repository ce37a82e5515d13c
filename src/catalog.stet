// The ads that runs have listed, and which of them have an answer that's still good.
import bytes { Bytes }
import ./ads { Ad, Key }

// One thing that a run learned. An answer is about the latest version of its ad before it, and has
// no description if the ad was withdrawn.
pub type Entry = listed(Ad) | answered(Key, Text?)

pub Entry is Bytes { is_saved = true }

// `answered` has the ads that haven't changed since their last answer.
pub type Catalog { listings: Map<Key, Ad> = Map(), answered: Set<Key> = Set() }

pub fn Catalog.new() -> Catalog { Catalog {} }

pub fn Catalog.apply(edit self, entry: Entry) {
  match entry {
    :answered(key, _) => _ = @answered.add(key)
    :listed(ad) => {
      if @listings.get(ad.key) != ad { @answered.swap_remove(ad.key) }
      @listings[ad.key] = ad
    }
  }
}

// Returns what there is to save about an ad that a run has listed, unless it's nothing new.
pub fn Catalog.news_of(self, ad: Ad) -> Entry? {
  if @listings.get(ad.key) == ad { none } else { :listed(ad) }
}

pub fn Catalog.has_answer(self, key: Key) -> Bool { @answered.has(key) }
