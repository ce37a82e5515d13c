// Turns text into words, and into the overlapping runs of words that ads are compared by.
import unicode
import xxh
import ./notices

pub const words_in_a_run = 4

// The hash of a word.
pub type Word = u64

// The hash of a few words in a row.
pub type Run = u64

// Returns the words in lower case, without punctuation, which reposts and copies often change.
pub fn split(text: Str) -> List<Text> { words_in(folded(text)).map(word => Text(word)) }

pub fn hashed(text: Str) -> List<Word> { words_in(folded(text)).map(word => xxh.xxh64(word)) }

// Returns a form of a name that's the same however it's capitalized, spaced or punctuated.
pub fn name_key(name: Str) -> Text { words_in(folded(name)).join("") }

fn folded(text: Str) -> Text { unicode.lower(unicode.nfkc(text)) }

fn words_in(text: Str) -> List<Str> {
  unicode
    .split_where(text, c => not (unicode.is_letter(c) or unicode.is_digit(c)))
    .filter(word => not word.is_empty())
}

pub data Sentence { hash: u64, words: List<Word> }

// A notice gives a closing date, a reference or a contact.
pub data Paragraph { sentences: List<Sentence>, runs: List<Run>, is_notice: Bool }

// Returns the paragraphs of a description. Every line break begins one, and a line's notices are
// split off as another.
pub fn paragraphs(description: Str) -> List<Paragraph> {
  var found = List<Paragraph>()
  for line in description.lines() {
    for is_notice, texts in sentences(line).group_by(text => notices.is_notice(text)) {
      found.push(Paragraph.of(texts, is_notice))
    }
  }

  found.retain(paragraph => not paragraph.runs.is_empty())
  found
}

fn Paragraph.of(texts: [Str], is_notice: Bool) -> Paragraph {
  each_hashed = texts.map(text => hashed(text))
  Paragraph {
    sentences: each_hashed.map(words => Sentence { hash: run_of(words), words }),
    runs: runs(each_hashed.flat_map(words => words)),
    is_notice,
  }
}

// A full stop needs a space after it, since an email address has one too. A question stays with
// its answer, as in "Want to know more? Call Mei."
pub fn sentences(line: Str) -> List<Str> {
  line.split_text(". ").flat_map(part => part.split('!').list())
}

// Returns every run of these words. If they're too few for one, as in a bullet point, they count as
// a single run.
pub fn runs(words: [Word]) -> List<Run> {
  if words.is_empty() { return [] }

  length = min(words.size, words_in_a_run)
  List.filled_by(words.size - length + 1, at => run_of(words[at..at + length]))
}

pub fn run_of(words: [Word]) -> Run {
  var hash = xxh.Xxh64.new()
  for word in words { hash.add(word.le_bytes()) }
  hash.digest()
}

pub fn count_shared<T: Key>(a: Set<T>, b: Set<T>) -> Int { a.count(item => b.has(item)) }
