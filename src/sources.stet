// Asks both services at once, and says which of them failed.
import error
import tasks
import ./ads { Ad, Key, Source }
import ./board { Board }
import ./partner { Partner }
import ./service { Rate }
import ./weeks { Period }

pub type Sources { board: Board, partner: Partner }
pub data Unavailable { source: Source, cause: error.Error }

pub fn Sources.from_env(rate: Rate) -> Sources {
  Sources { board: Board.from_env(rate), partner: Partner.from_env(rate) }
}

pub fn Sources.list(self, period: Period) -> List<Ad> {
  claim if succeeds {
    Board.list(period: period) returned _ and Partner.list(period: period) returned _
  }

  (ours, theirs) = tasks.all(
    () => @board.list(period) catch cause { fail Unavailable { source: :board, cause } },
    () => @partner.list(period) catch cause { fail Unavailable { source: :partner, cause } },
  )
  ours + theirs
}

// Returns the descriptions of these ads, apart from any that have been withdrawn.
pub fn Sources.descriptions(self, keys: [Key]) -> Map<Key, Text> {
  claim if succeeds { Sources.description never failed }
  claim before Sources.description(_, key) { keys.has(key) }
  claim Sources.description.calls.size <= keys.size
  claim if succeeds { Sources.description.calls.size == keys.size }

  (ours, theirs) =
    tasks.all(() => @descriptions_from(:board, keys), () => @descriptions_from(:partner, keys))
  Map.of_pairs(ours + theirs)
}

fn Sources.descriptions_from(self, source: Source, keys: [Key]) -> List<(Key, Text)> {
  claim Sources.description.calls.size <= keys.count(key => key.source == source)
  claim if succeeds {
    Sources.description never failed
      and Sources.description.calls.size == keys.count(key => key.source == source)
  }

  var found = List<(Key, Text)>()
  for key in keys.filter(each => each.source == source) {
    description = @description(key) catch cause { fail Unavailable { source, cause } }
    if description is some(text) { found.push((key, text)) }
  }

  found
}

fn Sources.description(self, key: Key) -> Text? {
  match key.source {
    :board => @board.description(key.id)
    :partner => @partner.description(key.id)
  }
}
