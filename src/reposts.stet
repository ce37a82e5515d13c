// Tells whether one description repeats another, as a plain repost's does, and whether it says more
// than its advertiser's stock.
import xxh
import ./layout { Paragraph }
import ./notices
import ./sentences
import ./stock_words
import ./words { Run }

// True if the description has a word that's neither in a notice nor in the stock.
pub fn says_more_than(description: [Paragraph], stock: Set<Run>) -> Bool {
  claim result == any paragraph in description {
    not paragraph.kind.is_notice
      and stock_words.has_own_word(description, paragraph.positions(), stock)
  }

  in_stock = stock_words.positions(description, stock)
  description.any(paragraph => {
    not paragraph.kind.is_notice and paragraph.positions().any(word => not in_stock.has(word))
  })
}

// A description as a plain repost has to repeat it. It has no spaces either, since punctuation may
// divide a word, as in "$15,900". `job_hash` leaves out the notices.
pub type Body { letters: List<u8>, notices: List<Span>, job_hash: u64 }

data Span { start: Size, end: Size }

pub fn Body.of(description: Str) -> Body {
  var letters = List<u8>(), spans = List<Span>(), job = xxh.Xxh64.new()
  for line in sentences.lines(description) {
    for sentence in sentences.split(line) {
      key = words.name_key(sentence)
      if key.is_empty() { continue }

      if notices.is_notice(sentence) {
        spans.push(Span { start: letters.size, end: letters.size + key.size })
      } else {
        job.add(key)
      }

      letters.extend(key)
    }
  }

  Body { letters, notices: spans, job_hash: job.digest() }
}

pub fn Body.repeats(self, other: Body) -> Bool {
  @job_hash == other.job_hash or @is_same_without_some_notices(other)
}

// Notices are recognized by their capitals and where their sentences end, so the same words may be
// one in only one of two ads: "CLOSE THE SHOP" is, and "Close the shop" isn't. So this reads both
// side by side, and tries keeping each notice as well as leaving it out.
fn Body.is_same_without_some_notices(self, other: Body) -> Bool {
  var pending: List<(Size, Size)> = [(0, 0)], tried = Set<(Size, Size)>()
  while pending.pop() is some((ours, theirs)) {
    if ours == @letters.size and theirs == other.letters.size { return true }
    if not tried.add((ours, theirs)) { continue }

    (our_notice, their_notice) = (@next_notice(ours), other.next_notice(theirs))
    if our_notice.start == ours { pending.push((our_notice.end, theirs)) }
    if their_notice.start == theirs { pending.push((ours, their_notice.end)) }

    step = min(our_notice.next_edge(ours) - ours, their_notice.next_edge(theirs) - theirs)
    if @letters[ours..ours + step] == other.letters[theirs..theirs + step] {
      pending.push((ours + step, theirs + step))
    }
  }

  false
}

// Returns the first notice that begins here or later, or else an empty one at the end.
fn Body.next_notice(self, at: Size) -> Span {
  @notices.get(@notices.partition_point(notice => notice.start < at))
    else Span { start: @letters.size, end: @letters.size }
}

fn Span.next_edge(self, at: Size) -> Size {
  if at < @start { @start } else { @end }
}
