// Tells whether one description repeats another, as a plain repost's does.
import ./wording { Wording }
import ./words { Paragraph, Run }

// A description as a plain repost has to repeat it. `job_words` leaves out the notices.
pub type Body { job_words: List<u64>, is_all_stock: Bool }

// `own_stock` is what the advertiser's own ads show, since nobody else's counts against a repost.
pub fn Body.of(description: [Paragraph], own_stock: Set<Run>) -> Body {
  job = description.filter(paragraph => not paragraph.is_notice)
  Body {
    job_words: job.flat_map(paragraph => paragraph.sentences).flat_map(sentence => sentence.words),
    is_all_stock: Wording.of(job, own_stock).runs.is_empty(),
  }
}

// True if the two say the same, and that's more than their advertiser's stock.
pub fn Body.repeats(self, other: Body) -> Bool {
  not (@is_all_stock and other.is_all_stock) and @job_words == other.job_words
}
