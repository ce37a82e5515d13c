// Turns text into words, and into the overlapping runs of words that ads are compared by.
import unicode
import xxh

const words_in_a_run = 4

// The hash of a few words in a row.
pub type Run = u64

// Returns the words in lower case, without punctuation, which reposts and copies often change.
pub fn split(text: Str) -> List<Text> {
  folded = unicode.lower(unicode.nfkc(text))
  unicode
    .split_where(folded, c => not (unicode.is_letter(c) or unicode.is_digit(c)))
    .filter(word => not word.is_empty())
    .map(word => Text(word))
}

// Returns a form of a name that's the same however it's capitalized, spaced or punctuated.
pub fn name_key(name: Str) -> Text { split(name).join("") }

// Returns every run in a paragraph. One that's too short for a run, as a bullet point may be,
// counts as a single run.
pub fn runs(paragraph: Str) -> List<Run> {
  words = split(paragraph)
  if words.is_empty() { return [] }

  length = min(words.size, words_in_a_run)
  List.filled_by(
    words.size - length + 1,
    start => xxh.xxh64(words[start..start + length].join(" ")),
  )
}

// Returns the runs in each paragraph of a description. Every line break begins a paragraph.
pub fn paragraphs(description: Str) -> List<List<Run>> {
  description.lines().map(line => runs(line)).filter(paragraph => not paragraph.is_empty())
}

pub fn count_shared<T: Key>(a: Set<T>, b: Set<T>) -> Int { a.count(item => b.has(item)) }
