// Finds the stock in a description word by word, so that it doesn't matter where the lines break. A
// heading may be a line of its own in one ad, and begin a paragraph in the ads that showed the
// stock. Then it's a run that isn't in the stock, though each of its words is.
import ./layout { Paragraph, Position, Reading }
import ./words { Run, Word, words_in_a_run }

// A run is shorter than four words if it was a heading or a bullet point.
spec fn is_stock_run(text: [Word], start: Int, end: Int, stock: Set<Run>) -> Bool {
  0 <= start < end <= min(start + 4, text.size) and stock.has(words.run_of(text[start..end]))
}

spec fn is_in_stock_run(text: [Word], at: Int, stock: Set<Run>) -> Bool {
  any start in 0..=at, end in at + 1..=text.size { is_stock_run(text, start, end, stock) }
}

spec fn shows_as_stock(reading: Reading, word: Position, stock: Set<Run>) -> Bool {
  opaque

  any at, position in reading.positions {
    position == word and is_in_stock_run(reading.words, at, stock)
  }
}

spec fn is_stock_word(description: [Paragraph], word: Position, stock: Set<Run>) -> Bool {
  opaque

  any reading in layout.readings(description) { shows_as_stock(reading, word, stock) }
}

// True if one of these words of the description isn't in any run of the stock.
pub spec fn has_own_word(description: [Paragraph], among: [Position], stock: Set<Run>) -> Bool {
  any word in among { not is_stock_word(description, word, stock) }
}

// True if the description has this run, with a word that isn't in any run of the stock.
pub spec fn is_own_run(description: [Paragraph], run: Run, stock: Set<Run>) -> Bool {
  not stock.has(run) and any paragraph in description {
    any at, each in paragraph.runs {
      each == run and any word in at..min(at + 4, paragraph.positions().size) {
        not is_stock_word(description, paragraph.positions()[word], stock)
      }
    }
  }
}

// True if the description has this run somewhere with every word in a run of the stock.
pub spec fn has_only_stock_words(description: [Paragraph], run: Run, stock: Set<Run>) -> Bool {
  any paragraph in description {
    any at, each in paragraph.runs {
      each == run and every word in at..min(at + 4, paragraph.positions().size) {
        is_stock_word(description, paragraph.positions()[word], stock)
      }
    }
  }
}

// Returns the runs of the description that are stock, or have nothing but stock words.
pub fn runs(description: [Paragraph], stock: Set<Run>) -> Set<Run> {
  claim every paragraph in description {
    every run in paragraph.runs { result.has(run) or is_own_run(description, run, stock) }
  }

  claim every run in result {
    stock.has(run) or has_only_stock_words(description, run, stock)
  }

  in_stock = positions(description, stock)
  var found = Set<Run>()
  for paragraph in description {
    own_words = paragraph.positions()
    for at, run in paragraph.runs {
      words_of_run = own_words[at..].first_items(words_in_a_run)
      if words_of_run.all(word => in_stock.has(word)) or stock.has(run) { found.add(run) }
    }
  }

  found
}

// Returns the words of the description that are in a run of the stock.
pub fn positions(description: [Paragraph], stock: Set<Run>) -> Set<Position> {
  claim every word: Position { result.has(word) == is_stock_word(description, word, stock) }

  var found = Set<Position>()
  readings = layout.readings(description)
  for at, reading in readings {
    invariant every word: Position {
      found.has(word) == any done in readings[..at] { shows_as_stock(done, word, stock) }
    }

    add_positions(edit found, reading, stock)
  }

  found
}

fn add_positions(edit found: Set<Position>, reading: Reading, stock: Set<Run>) {
  claim every word: Position {
    found.has(word) == ((old found).has(word) or shows_as_stock(reading, word, stock))
  }

  text = reading.words
  var covered = 0
  for start in 0..text.size {
    invariant every at in start..covered { is_in_stock_run(text, at, stock) }
    invariant every from in 0..start, to in covered + 1..=text.size {
      not is_stock_run(text, from, to, stock)
    }

    invariant every word in old found { found.has(word) }
    invariant every at in 0..start {
      if is_in_stock_run(text, at, stock) { found.has(reading.positions[at]) }
    }

    invariant every word in found {
      (old found).has(word) or shows_as_stock(reading, word, stock)
    }

    covered = extend_stock(text, start, covered, stock)
    if start < covered { found.add(reading.positions[start]) }
  }
}

// Returns the end of the longest stock run that begins at `start`, if that's beyond `covered`.
fn extend_stock(text: [Word], start: Size, covered: Size, stock: Set<Run>) -> Size {
  claim result == covered or (result > covered and is_stock_run(text, start, result, stock))
  claim every end in result + 1..=text.size { not is_stock_run(text, start, end, stock) }

  last = min(start + words_in_a_run, text.size)
  for end in reverse max(start, covered) + 1..last + 1 {
    if stock.has(words.run_of(text[start..end])) { return end }
  }

  covered
}
