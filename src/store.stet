// Remembers ads and answers from one run to the next. Descriptions are most of a store, so only
// those of this run's ads are held in memory.
import bytes
import system
import ./ads { Ad, Key }
import ./catalog { Catalog, Entry }
import ./journal { Journal, Problem }
import ./known { Known }
import ./summaries { Gap }
import ./weeks { Period }

// With no journal, it remembers nothing.
pub type Store { journal: Journal? = none, catalog: Catalog = Catalog() }

// Reads all of the store, so that any damage is found before it's used.
pub fn Store.open(folder: Path?) -> Store {
  opened = Journal.open(folder else return Store {})
  var saved = Catalog()
  opened.each_record(record => saved.apply(entry_in(record)))
  Store { journal: opened, catalog: saved }
}

fn entry_in(record: [u8]) -> Entry { bytes.try_decode<Entry>(record) else fail Problem.damaged }

// Saves the ads that this run has listed, and returns what's known of those and the delisted ones.
pub fn Store.remember(edit self, listed: [Ad], searched: Period, gap: Gap) -> Known {
  proved require every a in 0..listed.size, b in 0..a { listed[a].key != listed[b].key }

  // A delisted ad is never asked for, and never takes the place of one that's listed.
  claim if succeeds {
    every gone in result.delisted {
      result.settled.has(gone.key) and every ad in listed { ad.key != gone.key }
    }
  }

  claim if succeeds and (old self).journal is not none {
    last Catalog.delisted(_, _, period, days) returned found
      and period == searched
      and days == gap
      and result.delisted == found
  }

  // A listed ad is spared a request just if its answer is still good.
  claim if succeeds and (old self).journal is not none {
    every ad in listed { result.settled.has(ad.key) == @catalog.has_answer(ad.key) }
  }

  claim if succeeds and (old self).journal is not none {
    every ad in listed {
      result.first_posted.get(ad.key) == @catalog.first_posted(ad, gap)
    }
  }

  if @journal is none { return Known {} }

  @save(listed.filter_map(ad => @catalog.news_of(ad, searched)))
  keys = Set.of(listed.map(ad => ad.key))
  delisted = @catalog.delisted(keys, searched, gap)
  gone = Set.of(delisted.map(ad => ad.key))
  prove every ad in listed { keys.has(ad.key) and not gone.has(ad.key) }
  settled = keys.filter(key => @catalog.has_answer(key)).union(gone)
  first_posted = Map.of(listed, ad => (ad.key, @catalog.first_posted(ad, gap)))
  Known { delisted, first_posted, settled, descriptions: @descriptions(keys.union(gone)) }
}

// Returns the last description that was saved for each of these ads. A withdrawal leaves it alone.
fn Store.descriptions(self, keys: Set<Key>) -> Map<Key, Text> {
  var found = Map<Key, Text>()
  saved = @journal else return found
  saved.each_record(record => {
    if entry_in(record) is :answered(key, some(text)) and keys.has(key) { found[key] = text }
  })

  found
}

// Returns how many answers a run may get before it saves them. One that's killed may lose 100.
pub fn Store.batch_size(self) -> Size {
  if @journal is none { system.no_limit } else { 50 }
}

// An answer has no description if the ad was withdrawn.
pub fn Store.save_answers(edit self, answers: [(Key, Text?)]) {
  if @journal is not none {
    @save(answers.map(((key, text)) => Entry.answered(key, text)))
  }
}

fn Store.save(edit self, entries: [Entry]) {
  edit saved = @journal else panic("there's a store")
  for entry in entries { saved.add(bytes.encode(entry)) }
  saved.commit()
  for entry in entries { @catalog.apply(entry) }
}
