// Turns text into words, and into the overlapping runs of words that ads are compared by.
import unicode
import xxh

const words_in_a_run = 4

// The hash of a few words in a row.
pub type Run = u64

// Returns the words in lower case, without punctuation, which reposts and copies often change.
pub fn split(text: Str) -> List<Text> {
  folded = unicode.lower(unicode.nfkc(text))
  unicode
    .split_where(folded, c => not (unicode.is_letter(c) or unicode.is_digit(c)))
    .filter(word => not word.is_empty())
    .map(word => Text(word))
}

// Returns a form of a name that's the same however it's capitalized, spaced or punctuated.
pub fn name_key(name: Str) -> Text { split(name).join("") }

// `words` has the hash of each word.
pub data Paragraph { words: List<u64>, runs: List<Run> }

// Returns the paragraphs of a description. Every line break begins one.
pub fn paragraphs(description: Str) -> List<Paragraph> {
  lines = description.lines().map(line => split(line)).filter(words => not words.is_empty())
  lines.map(words => Paragraph { words: words.map(word => xxh.xxh64(word)), runs: runs(words) })
}

// Returns every run of these words. If they're too few for one, as in a bullet point, they count as
// a single run.
pub fn runs(words: [Text]) -> List<Run> {
  if words.is_empty() { return [] }

  length = min(words.size, words_in_a_run)
  List.filled_by(words.size - length + 1, at => xxh.xxh64(words[at..at + length].join(" ")))
}

pub fn count_shared<T: Key>(a: Set<T>, b: Set<T>) -> Int { a.count(item => b.has(item)) }
