// The structure of a description: its paragraphs, their sentences, and where each word comes.
import ./notices { Kind }
import ./sentences
import ./words { Run, Word, words_in_a_run }

// The number of words that come before a word in its description.
pub type Position = Size

pub data Sentence { hash: u64, start: Position, words: List<Word> }

pub data Paragraph { sentences: List<Sentence>, runs: List<Run>, kind: Kind }

// Returns the paragraphs of a description. Every line break begins one, and a line's notices are
// split off by their kind.
pub fn paragraphs(description: Str) -> List<Paragraph> {
  var found = List<Paragraph>(), start: Position = 0
  for line in sentences.lines(description) {
    var by_kind = Map<Kind, List<Sentence>>()
    for text in sentences.split(line) {
      hashes = words.hashed(text)
      sentence = Sentence { hash: words.run_of(hashes), start, words: hashes }
      start += sentence.words.size
      by_kind.get_or_insert(notices.kind_of(text), []).push(sentence)
    }

    for kind, of_one_kind in take by_kind { found.push(Paragraph.of(of_one_kind, kind)) }
  }

  found.retain(paragraph => not paragraph.runs.is_empty())
  found
}

fn Paragraph.of(take of_one_kind: List<Sentence>, kind: Kind) -> Paragraph {
  own_runs = words.runs(of_one_kind.flat_map(sentence => sentence.words))
  Paragraph { sentences: of_one_kind, runs: own_runs, kind }
}

// Returns where each of its words is. A run begins at the word that has its own index.
pub fn Paragraph.positions(self) -> List<Position> {
  var positions = List<Position>()
  for sentence in @sentences { sentence.add_positions(edit positions) }
  positions
}

fn Sentence.add_positions(self, edit positions: List<Position>) {
  positions.reserve(@words.size)
  for at in 0..@words.size { positions.push(@start + at) }
}

// A description's words in the order that they're written, without its line breaks.
pub data Reading { words: List<Word>, positions: List<Position> } where words.size == positions.size

// A description is read both with its notices and without them. A heading may run into a notice,
// and a closing date that changes may come in the middle of wording that doesn't.
pub fn readings(description: [Paragraph]) -> List<Reading> {
  all = Reading.of(description, with_notices: true)
  job = Reading.of(description, with_notices: false)
  if job.has_gap() { [all, job] } else { [all] }
}

// If it has none, as when the notices all come last, it's just a part of the whole description.
fn Reading.has_gap(self) -> Bool {
  (some(first), some(last)) = (@positions.first(), @positions.last()) else return false
  last - first >= @positions.size
}

// Returns the runs of each paragraph, and those that cross from one into the next. A sentence
// that's too short for a run counts as one, as it would on a line of its own.
pub fn all_runs(description: [Paragraph]) -> Set<Run> {
  var found = Set<Run>()
  for paragraph in description {
    found.extend(paragraph.runs)
    for sentence in paragraph.sentences {
      if sentence.words.size < words_in_a_run { found.extend(words.runs(sentence.words)) }
    }
  }

  for reading in readings(description) { found.extend(words.runs(reading.words)) }
  found
}

fn Reading.of(description: [Paragraph], with_notices: Bool) -> Reading {
  var kept = List<read Sentence>()
  for paragraph in description {
    if paragraph.kind.is_notice and not with_notices { continue }
    for sentence in paragraph.sentences { kept.push(sentence) }
  }

  kept.sort_by(sentence => sentence.start)
  var text = List<Word>(), positions = List<Position>()
  for sentence in kept {
    text.extend(sentence.words)
    sentence.add_positions(edit positions)
  }

  Reading { words: text, positions }
}
