// Asks both services at once, and says which of them failed.
import error
import tasks
import ./ads { Ad, Key, Source }
import ./board { Board }
import ./partner { Partner }
import ./service { Rate }
import ./store { Store }
import ./weeks { Period }

pub type Sources { board: Board, partner: Partner }
pub data Unavailable { source: Source, cause: error.Error }

pub fn Sources.from_env(rate: Rate) -> Sources {
  Sources { board: Board.from_env(rate), partner: Partner.from_env(rate) }
}

pub fn Sources.list(self, period: Period) -> List<Ad> {
  claim if succeeds {
    Board.list(period: period) returned _ and Partner.list(period: period) returned _
  }

  (ours, theirs) = tasks.all(
    () => @board.list(period) catch cause { fail Unavailable { source: :board, cause } },
    () => @partner.list(period) catch cause { fail Unavailable { source: :partner, cause } },
  )
  ours + theirs
}

// Both services' answers gather here, so that they outlast a failure of either.
shared port Inbox = Answers { add, take_all }

type Answers { items: List<(Key, Text?)> = [] }

fn Answers.add(edit self, take key: Key, take description: Text?) {
  @items.push((key, description))
}

fn Answers.take_all(edit self) -> List<(Key, Text?)> { replace(edit @items, []) }

// Returns the descriptions of these ads, apart from any that have been withdrawn. The answers are
// saved a batch at a time, even if a service fails.
pub fn Sources.descriptions(self, keys: [Key], edit store: Store) -> Map<Key, Text> {
  claim if succeeds { Sources.description never failed }
  claim before Sources.description(_, key) { keys.has(key) }
  claim Sources.description.calls.size <= keys.size
  claim if succeeds { Sources.description.calls.size == keys.size }

  var found = Map<Key, Text>()
  in_turn = taking_turns(keys)
  var done: Size = 0
  while done < in_turn.size {
    invariant Sources.description.calls.size == done <= in_turn.size

    batch = in_turn[done..].first_items(store.batch_size())
    prove done + batch.size <= keys.size and every key in batch { keys.has(key) }
    done += batch.size
    with Inbox = Answers {} {
      @ask_both(batch) catch e {
        store.save_answers(Inbox.take_all())
        fail e
      }

      answers = Inbox.take_all()
      store.save_answers(answers)
      for (key, description) in take answers {
        if take description is some(text) { found[key] = text }
      }
    }
  }

  found
}

// Alternates between the services' ads, so that each batch uses both of their rates.
fn taking_turns(keys: [Key]) -> List<Key> {
  claim result.size == keys.size and every key in result { keys.has(key) }

  var counts = Map<Source, Int>(), turns = List<(Int, Key)>()
  for key in keys {
    counts.increment(key.source)
    turns.push((counts[key.source], key))
  }

  turns.sorted_by(turn => turn.0).map(turn => turn.1)
}

fn Sources.ask_both(self, keys: [Key]) {
  claim before Sources.description(_, key) { keys.has(key) }
  claim Sources.description.calls.size <= keys.size
  claim if succeeds {
    Sources.description never failed and Sources.description.calls.size == keys.size
  }

  _ = tasks.all(() => @ask(:board, keys), () => @ask(:partner, keys))
}

fn Sources.ask(self, source: Source, keys: [Key]) {
  claim Sources.description.calls.size <= keys.count(key => key.source == source)
  claim if succeeds {
    Sources.description never failed
      and Sources.description.calls.size == keys.count(key => key.source == source)
  }

  for key in keys.filter(each => each.source == source) {
    Inbox.add(key, @description(key) catch cause { fail Unavailable { source, cause } })
  }
}

fn Sources.description(self, key: Key) -> Text? {
  match key.source {
    :board => @board.description(key.id)
    :partner => @partner.description(key.id)
  }
}
