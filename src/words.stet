// Turns text into words, and into the overlapping runs of words that ads are compared by.
import text_search
import unicode
import xxh
import ./notices { Kind }
import ./sentences

pub const words_in_a_run = 4

// The hash of a word.
pub type Word = u64

// The hash of a few words in a row.
pub type Run = u64

// Returns the words in lower case, without punctuation or accents on Latin letters, which reposts
// and copies often change.
pub fn split(text: Str) -> List<Text> { words_in(folded(text)).map(word => Text(word)) }

pub fn hashed(text: Str) -> List<Word> { words_in(folded(text)).map(word => xxh.xxh64(word)) }

// Returns a form of a name that's the same however it's capitalized, spaced or punctuated.
pub fn name_key(name: Str) -> Text { words_in(folded(name)).join("") }

// Returns text in the form that it's compared in.
pub fn folded(text: Str) -> Text {
  if text.is_ascii() { return text.lower_ascii() }  // This only saves time.

  // NFKC would turn the first two into letters. The third makes an emoji of what's before it.
  spaced = text.replace("™", " ").replace("℠", " ").replace("\u{fe0f}", " ")
  without_accents(unicode.lower(unicode.nfkc(spaced)))
}

// Keeps only the marks that can be seen on a letter of another script, where they're spelling.
fn without_accents(text: Str) -> Text {
  var plain = "", keeps_marks = false
  for c in text.chars {
    if is_mark(c) {
      if keeps_marks and not unicode.is_default_ignorable(c) { plain.push_char(c) }
      continue
    }

    is_latin = unicode.script(c) == :latin
    keeps_marks = not is_latin and unicode.is_letter(c)
    if is_latin and c is not 'a'..='z' {
      plain.add(text_search.fold("{c}"))
    } else {
      plain.push_char(c)
    }
  }

  plain
}

fn is_mark(c: Char) -> Bool {
  unicode.category(c) is :nonspacing_mark | :spacing_mark | :enclosing_mark
}

// Takes text that's `folded`.
pub fn words_in(text: Str) -> List<Str> {
  unicode
    .split_where(text, c => not (unicode.is_letter(c) or unicode.is_digit(c) or is_mark(c)))
    .filter(word => not word.is_empty())
}

// The number of words that come before a word in its description.
pub type Position = Size

pub data Sentence { hash: u64, start: Position, words: List<Word> }

pub data Paragraph { sentences: List<Sentence>, runs: List<Run>, kind: Kind }

// Returns the paragraphs of a description. Every line break begins one, and a line's notices are
// split off by their kind.
pub fn paragraphs(description: Str) -> List<Paragraph> {
  var found = List<Paragraph>(), start: Position = 0
  for line in sentences.lines(description) {
    var by_kind = Map<Kind, List<Sentence>>()
    for text in sentences.split(line) {
      words = hashed(text)
      sentence = Sentence { hash: run_of(words), start, words }
      start += sentence.words.size
      by_kind.get_or_insert(notices.kind_of(text), []).push(sentence)
    }

    for kind, of_one_kind in take by_kind { found.push(Paragraph.of(of_one_kind, kind)) }
  }

  found.retain(paragraph => not paragraph.runs.is_empty())
  found
}

fn Paragraph.of(take of_one_kind: List<Sentence>, kind: Kind) -> Paragraph {
  own_runs = runs(of_one_kind.flat_map(sentence => sentence.words))
  Paragraph { sentences: of_one_kind, runs: own_runs, kind }
}

// Returns where each of its words is. A run begins at the word that has its own index.
pub fn Paragraph.positions(self) -> List<Position> {
  var positions = List<Position>()
  for sentence in @sentences { sentence.add_positions(edit positions) }
  positions
}

fn Sentence.add_positions(self, edit positions: List<Position>) {
  positions.reserve(@words.size)
  for at in 0..@words.size { positions.push(@start + at) }
}

// A description's words in the order that they're written, without its line breaks.
pub data Reading { words: List<Word>, positions: List<Position> } where words.size == positions.size

// A description is read both with its notices and without them. A heading may run into a notice,
// and a closing date that changes may come in the middle of wording that doesn't.
pub fn readings(description: [Paragraph]) -> List<Reading> {
  all = Reading.of(description, with_notices: true)
  job = Reading.of(description, with_notices: false)
  if job.has_gap() { [all, job] } else { [all] }
}

// If it has none, as when the notices all come last, it's just a part of the whole description.
fn Reading.has_gap(self) -> Bool {
  (some(first), some(last)) = (@positions.first(), @positions.last()) else return false
  last - first >= @positions.size
}

// Returns the runs of each paragraph, and those that cross from one into the next. A sentence
// that's too short for a run counts as one, as it would on a line of its own.
pub fn all_runs(description: [Paragraph]) -> Set<Run> {
  var found = Set<Run>()
  for paragraph in description {
    found.extend(paragraph.runs)
    for sentence in paragraph.sentences {
      if sentence.words.size < words_in_a_run { found.extend(runs(sentence.words)) }
    }
  }

  for reading in readings(description) { found.extend(runs(reading.words)) }
  found
}

fn Reading.of(description: [Paragraph], with_notices: Bool) -> Reading {
  var kept = List<read Sentence>()
  for paragraph in description {
    if paragraph.kind.is_notice and not with_notices { continue }
    for sentence in paragraph.sentences { kept.push(sentence) }
  }

  kept.sort_by(sentence => sentence.start)
  var text = List<Word>(), positions = List<Position>()
  for sentence in kept {
    text.extend(sentence.words)
    sentence.add_positions(edit positions)
  }

  Reading { words: text, positions }
}

// Returns every run of these words. If they're too few for one, as in a bullet point, they count as
// a single run.
pub fn runs(words: [Word]) -> List<Run> {
  if words.is_empty() { return [] }

  length = min(words.size, words_in_a_run)
  List.filled_by(words.size - length + 1, at => run_of(words[at..at + length]))
}

// Each word is a hash already, so this only has to make their order and their number matter.
pub fn run_of(words: [Word]) -> Run {
  var hash: Run = 1
  for word in words {
    hash = (hash.rotate_left(23) +% word) *% 0x9e37_79b9_7f4a_7c15
  }

  hash
}
