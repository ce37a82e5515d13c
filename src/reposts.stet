// Tells whether one description repeats another, as a plain repost's does.
import ./words { Paragraph, Run, Word, words_in_a_run }

// A description as a plain repost has to repeat it. `job_words` leaves out the notices.
pub type Body { job_words: List<Word>, is_all_stock: Bool }

// `own_stock` is what the advertiser's own ads show, since nobody else's counts against a repost.
pub fn Body.of(description: [Paragraph], own_stock: Set<Run>) -> Body {
  job_words = description
    .filter(paragraph => not paragraph.is_notice)
    .flat_map(paragraph => paragraph.sentences)
    .flat_map(sentence => sentence.words)
  Body { job_words, is_all_stock: is_all_stock(job_words, own_stock) }
}

// True if every word is in a stock run, which is short if it was a heading or a bullet point.
//
// This goes by words, so that it doesn't matter where the lines break. A paragraph that's mostly
// stock may have the duties too, and the runs that cross from one stock paragraph into the next
// aren't stock themselves.
fn is_all_stock(text: [Word], stock: Set<Run>) -> Bool {
  var covered = 0
  for start in 0..text.size {
    for end in covered + 1..=min(start + words_in_a_run, text.size) {
      if stock.has(words.run_of(text[start..end])) { covered = end }
    }

    if covered == start { return false }
  }

  true
}

// True if the two say the same, and that's more than their advertiser's stock.
pub fn Body.repeats(self, other: Body) -> Bool {
  not (@is_all_stock and other.is_all_stock) and @job_words == other.job_words
}
