// Compares what two ads say, apart from their advertisers' stock paragraphs.
import ./collections { count_shared }
import ./layout { Paragraph, Sentence }
import ./notices { Kind }
import ./reposts
import ./stock_words
import ./words { Run }

// Five runs are eight words in a row. Any two ads might share fewer, in headings and set phrases.
const min_shared_runs = 5

// This is about two sentences. An ad that's all stock may have one that wasn't seen in the others,
// because it was brought up to date.
const min_runs_of_duties = 20

pub type Percent = Int where 0 <= it <= 100

// What's left of a description once the stock is removed.
pub type Wording { pub readonly runs: Set<Run>, pub readonly is_all_notices: Bool }

// Half is enough, because stock may have the job's title or place filled in.
pub fn is_stock(runs: [Run], stock: Set<Run>) -> Bool {
  claim result == (runs.count(run => stock.has(run)) >= runs.size.ceil_div(2))

  2 * runs.count(run => stock.has(run)) >= runs.size
}

// The runs of a paragraph, or of some of its sentences.
data Passage { runs: List<Run>, kind: Kind }

spec fn Passage.is_from(self, paragraph: Paragraph) -> Bool {
  paragraph.kind != :bare
    and @kind == paragraph.kind
    and every run in @runs { paragraph.runs.has(run) }
}

fn has_no_stock(sentence: Sentence, stock: Set<Run>) -> Bool {
  not words.runs(sentence.words).any(run => stock.has(run))
}

// True if enough of the description's sentences have no stock in them to be taken for its duties.
fn has_clear_duties(description: [Paragraph], stock: Set<Run>) -> Bool {
  var runs = 0
  for paragraph in description {
    if paragraph.kind.is_notice { continue }

    for sentence in paragraph.sentences {
      if has_no_stock(sentence, stock) { runs += words.runs(sentence.words).size }
      if runs >= min_runs_of_duties { return true }
    }
  }

  false
}

// Returns all of a paragraph that isn't stock or a bare notice. One that's stock may have duties in
// it too, as when an ad has lost its line breaks, so its sentences with no stock can be kept.
fn own_passage(paragraph: Paragraph, stock: Set<Run>, keeps_sentences: Bool) -> Passage? {
  claim if result is some(passage) { passage.is_from(paragraph) }
  claim if paragraph.kind != :bare and not is_stock(paragraph.runs, stock) {
    result is some(passage) and passage.runs == paragraph.runs
  }

  if paragraph.kind is :bare { return none }

  kind = paragraph.kind
  if not is_stock(paragraph.runs, stock) { return Passage { runs: paragraph.runs, kind } }

  if not keeps_sentences { return none }

  sentences = paragraph.sentences.filter(sentence => has_no_stock(sentence, stock))
  in_sentences = Set.of(sentences.flat_map(sentence => words.runs(sentence.words)))
  runs = paragraph.runs.filter(run => in_sentences.has(run))
  if runs.is_empty() { none } else { Passage { runs, kind } }
}

// Takes the passages of a description that aren't stock, and returns those that describe the job.
// Notices don't, unless it has nothing else but stock, as in "Baker wanted, call Mei". Duties that
// were removed along with a paragraph of stock are something else.
fn about_the_job(
  take own: List<Passage>,
  description: [Paragraph],
  stock: Set<Run>,
) -> List<Passage> {
  claim every passage in result { (old own).has(passage) }
  claim every passage in old own { passage.kind.is_notice or result.has(passage) }
  claim if reposts.says_more_than(description, stock) {
    every passage in result { not passage.kind.is_notice }
  }

  has_only_notices =
    own.all(passage => passage.kind.is_notice) and not reposts.says_more_than(description, stock)
  own.retain(passage => has_only_notices or not passage.kind.is_notice)
  own
}

pub fn Wording.of(description: [Paragraph], stock: Set<Run>) -> Wording {
  claim every run in result.runs { not stock.has(run) }
  claim every run in result.runs { stock_words.is_own_run(description, run, stock) }

  // No ad is compared by a sentence that only gives a closing date, a reference or a number.
  claim every run in result.runs {
    any paragraph in description { paragraph.kind != :bare and paragraph.runs.has(run) }
  }

  // An ad that has any word of its own about the job is never compared by its notices.
  claim if reposts.says_more_than(description, stock) {
    every run in result.runs {
      any paragraph in description { not paragraph.kind.is_notice and paragraph.runs.has(run) }
    }
  }

  // Nothing else is removed, apart from notices and paragraphs that are at least half stock.
  claim if stock_words.runs(description, stock) returns removed {
    every paragraph in description {
      if not paragraph.kind.is_notice and not is_stock(paragraph.runs, stock) {
        every run in paragraph.runs { removed.has(run) or result.runs.has(run) }
      }
    }
  }

  removed = stock_words.runs(description, stock)
  own = about_the_job(passages_left(description, stock, removed), description, stock)
  all_runs = own.flat_map(passage => passage.runs)

  spec has_no_notice = every passage in own { not passage.kind.is_notice }
  prove every run in all_runs {
    any paragraph in description {
      paragraph.kind != :bare
        and not (has_no_notice and paragraph.kind.is_notice)
        and paragraph.runs.has(run)
    }
  }

  prove every paragraph in description {
    every run in paragraph.runs {
      paragraph.kind.is_notice
        or is_stock(paragraph.runs, stock)
        or removed.has(run)
        or all_runs.has(run)
    }
  }

  Wording {
    runs: Set.of(all_runs.filter(run => not removed.has(run))),
    is_all_notices: own.all(passage => passage.kind.is_notice),
  }
}

// Returns the passages that have a run left once these are removed. Only the runs that are stock
// themselves count toward half of a paragraph, since a few set phrases can cover most of the words
// of a job's own duties.
fn passages_left(description: [Paragraph], stock: Set<Run>, removed: Set<Run>) -> List<Passage> {
  claim every passage in result {
    any paragraph in description { passage.is_from(paragraph) }
  }

  claim every paragraph in description {
    if not paragraph.kind.is_notice and not is_stock(paragraph.runs, stock) {
      every run in paragraph.runs {
        removed.has(run)
          or any passage in result { not passage.kind.is_notice and passage.runs.has(run) }
      }
    }
  }

  keeps_sentences = has_clear_duties(description, stock)
  description
    .filter_map(paragraph => own_passage(paragraph, stock, keeps_sentences))
    .filter(passage => passage.runs.any(run => not removed.has(run)))
}

// True if they share five runs, or one advertiser's two ads share most of theirs, and that's at
// least this percentage of the shorter.
pub spec fn Wording.is_similar_to(
  self,
  other: Wording,
  from_one_advertiser: Bool,
  percent: Int,
) -> Bool {
  shared = @runs.keys().count(run => other.runs.has(run))
  (shared >= 5
      or (from_one_advertiser and 2 * shared > @runs.size and 2 * shared > other.runs.size))
    and (100 * shared >= percent * @runs.size or 100 * shared >= percent * other.runs.size)
}

// Returns how much of the shorter wording is in the longer one. An agency's copy often leaves parts
// out or adds its own, so the longer one's size is ignored.
//
// Duties can be too brief to have many runs, and their repost still has to match. So for two ads
// from one advertiser, a few runs will do if they're most of what each says.
pub fn Wording.similarity(self, other: Wording, from_one_advertiser: Bool = false) -> Percent {
  claim every percent in 1..=100 {
    (result >= percent) == @is_similar_to(other, from_one_advertiser, percent)
  }

  claim if result > 0 {
    any run in @runs { other.runs.has(run) }
  }

  shared = count_shared(@runs, other.runs)
  is_brief_repost = from_one_advertiser and 2 * shared > max(@runs.size, other.runs.size)
  if shared < min_shared_runs and not is_brief_repost { return 0 }

  Percent(100 * shared / min(@runs.size, other.runs.size))
}
