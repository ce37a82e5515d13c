// Tells whether one description repeats another, as a plain repost's does, and whether it says more
// than its advertiser's stock.
import xxh
import ./notices
import ./words { Paragraph, Run, Word, words_in_a_run }

// True if the description has a word that's neither in a notice nor in the stock.
pub fn says_more_than(description: [Paragraph], stock: Set<Run>) -> Bool {
  job_words = description
    .filter(paragraph => not paragraph.is_notice)
    .flat_map(paragraph => paragraph.sentences)
    .flat_map(sentence => sentence.words)
  not is_all_stock(job_words, stock)
}

// A run is shorter than four words if it was a heading or a bullet point.
spec fn is_stock_run(text: [Word], start: Int, end: Int, stock: Set<Run>) -> Bool {
  0 <= start < end <= min(start + 4, text.size) and stock.has(words.run_of(text[start..end]))
}

spec fn is_in_stock_run(text: [Word], at: Int, stock: Set<Run>) -> Bool {
  any start in 0..=at, end in at + 1..=text.size { is_stock_run(text, start, end, stock) }
}

// This goes by words, so that it doesn't matter where the lines break. A paragraph that's mostly
// stock may have the duties too, and the runs that cross from one stock paragraph into the next
// aren't stock themselves.
fn is_all_stock(text: [Word], stock: Set<Run>) -> Bool {
  claim result == every at in 0..text.size { is_in_stock_run(text, at, stock) }

  var covered = 0
  for start in 0..text.size {
    invariant start <= covered <= text.size
    invariant every at in 0..covered { is_in_stock_run(text, at, stock) }
    invariant every from in 0..start, to in covered + 1..=text.size {
      not is_stock_run(text, from, to, stock)
    }

    for end in covered + 1..=min(start + words_in_a_run, text.size) {
      if stock.has(words.run_of(text[start..end])) { covered = end }
    }

    if covered == start { return false }
  }

  true
}

// A description as a plain repost has to repeat it. It has no spaces either, since punctuation may
// divide a word, as in "$15,900". `job_hash` leaves out the notices.
pub type Body { letters: List<u8>, notices: List<Span>, job_hash: u64 }

data Span { start: Size, end: Size }

pub fn Body.of(description: Str) -> Body {
  var letters = List<u8>(), spans = List<Span>(), job = xxh.Xxh64.new()
  for line in description.lines() {
    for sentence in words.sentences(line) {
      key = words.name_key(sentence)
      if key.is_empty() { continue }

      if notices.is_notice(sentence) {
        spans.push(Span { start: letters.size, end: letters.size + key.size })
      } else {
        job.add(key)
      }

      letters.extend(key)
    }
  }

  Body { letters, notices: spans, job_hash: job.digest() }
}

pub fn Body.repeats(self, other: Body) -> Bool {
  @job_hash == other.job_hash or @is_same_without_some_notices(other)
}

// Notices are recognized by their capitals and where their sentences end, so the same words may be
// one in only one of two ads: "CLOSE THE SHOP" is, and "Close the shop" isn't. So this reads both
// side by side, and tries keeping each notice as well as leaving it out.
fn Body.is_same_without_some_notices(self, other: Body) -> Bool {
  var pending: List<(Size, Size)> = [(0, 0)], tried = Set<(Size, Size)>()
  while pending.pop() is some((ours, theirs)) {
    if ours == @letters.size and theirs == other.letters.size { return true }
    if not tried.add((ours, theirs)) { continue }

    (our_notice, their_notice) = (@next_notice(ours), other.next_notice(theirs))
    if our_notice.start == ours { pending.push((our_notice.end, theirs)) }
    if their_notice.start == theirs { pending.push((ours, their_notice.end)) }

    step = min(our_notice.next_edge(ours) - ours, their_notice.next_edge(theirs) - theirs)
    if @letters[ours..ours + step] == other.letters[theirs..theirs + step] {
      pending.push((ours + step, theirs + step))
    }
  }

  false
}

// Returns the first notice that begins here or later, or else an empty one at the end.
fn Body.next_notice(self, at: Size) -> Span {
  @notices.get(@notices.partition_point(notice => notice.start < at))
    else Span { start: @letters.size, end: @letters.size }
}

fn Span.next_edge(self, at: Size) -> Size {
  if at < @start { @start } else { @end }
}
