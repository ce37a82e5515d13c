// Turns text into words, and into the overlapping runs of words that ads are compared by.
import text_search
import unicode
import xxh

pub const words_in_a_run = 4

// The hash of a word.
pub type Word = u64

// The hash of a few words in a row.
pub type Run = u64

// Returns the words in lower case, without punctuation or accents on Latin letters, which reposts
// and copies often change.
pub fn split(text: Str) -> List<Text> { split_folded(folded(text)).map(word => Text(word)) }

pub fn hashed(text: Str) -> List<Word> { split_folded(folded(text)).map(word => xxh.xxh64(word)) }

// Returns a form of a name that's the same however it's capitalized, spaced or punctuated.
pub fn name_key(name: Str) -> Text { split_folded(folded(name)).join("") }

// Returns text in the form that it's compared in.
pub fn folded(text: Str) -> Text {
  if text.is_ascii() { return text.lower_ascii() }  // This only saves time.

  // NFKC would turn the first two into letters. The third makes an emoji of what's before it.
  spaced = text.replace("™", " ").replace("℠", " ").replace("\u{fe0f}", " ")
  without_accents(unicode.lower(unicode.nfkc(spaced)))
}

// Keeps only the marks that can be seen on a letter of another script, where they're spelling.
fn without_accents(text: Str) -> Text {
  var plain = "", keeps_marks = false
  for c in text.chars {
    if is_mark(c) {
      if keeps_marks and not unicode.is_default_ignorable(c) { plain.push_char(c) }
      continue
    }

    is_latin = unicode.script(c) == :latin
    keeps_marks = not is_latin and unicode.is_letter(c)
    if is_latin and c is not 'a'..='z' {
      plain.add(text_search.fold("{c}"))
    } else {
      plain.push_char(c)
    }
  }

  plain
}

fn is_mark(c: Char) -> Bool {
  unicode.category(c) is :nonspacing_mark | :spacing_mark | :enclosing_mark
}

// Returns the words of text that's `folded` already. In any script, they're letters, digits and
// marks.
pub fn split_folded(text: Str) -> List<Str> {
  unicode
    .split_where(text, c => not (unicode.is_letter(c) or unicode.is_digit(c) or is_mark(c)))
    .filter(word => not word.is_empty())
}

// Returns every run of these words. If they're too few for one, as in a bullet point, they count as
// a single run.
pub fn runs(words: [Word]) -> List<Run> {
  if words.is_empty() { return [] }

  length = min(words.size, words_in_a_run)
  List.filled_by(words.size - length + 1, at => run_of(words[at..at + length]))
}

// Each word is a hash already, so this only has to make their order and their number matter.
pub fn run_of(words: [Word]) -> Run {
  var hash: Run = 1
  for word in words {
    hash = (hash.rotate_left(23) +% word) *% 0x9e37_79b9_7f4a_7c15
  }

  hash
}
