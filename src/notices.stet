// Recognizes the sentences that give a closing date, a reference or a contact. They say nothing
// about the job, a repost changes them, and two different jobs may have the same ones.
import unicode

// A longer sentence is more likely to be a whole paragraph that has lost its punctuation.
const max_words = 40

// How many words after a cue its date, number or name may come.
const reach = 5

const min_phone_digits = 8

const cues: List<Text> = [
  "close", "closes", "closing", "deadline", "ref", "reference", "quote", "quoting", "contact",
  "call", "phone", "ring", "email", "enquiries", "questions",
]

// Each of these words is too common in duties to be a cue by itself.
const cue_phrases: List<(Text, Text)> = [
  ("apply", "by"),
  ("apply", "before"),
  ("due", "by"),
  ("job", "id"),
  ("job", "no"),
  ("job", "number"),
  ("ask", "for"),
  ("speak", "to"),
  ("speak", "with"),
  ("talk", "to"),
]

// A name after one of these is a place, a tool or a client, and not someone to contact.
const prepositions: Set<Text> = set_of("about across for from in near using")

// These may come between a preposition and its names.
const small_words: Set<Text> = set_of("a an the our and or")

// These abbreviations always have a name or a number after them.
const prefixes: Set<Text> = set_of("dr mr mrs ms prof ref")

const short_dates: Set<Text> = set_of(
  "mon tue tues wed thu thur thurs fri sat sun jan feb mar apr jun jul aug sep sept oct nov dec"
)

const dates: Set<Text> = short_dates.union(set_of("""
  monday tuesday wednesday thursday friday saturday sunday
  january february march april may june july august september october november december
  """))

// These may end a sentence as well.
const abbreviations: Set<Text> = short_dates.union(set_of("no ext a.m p.m"))

// With cues, dates and numbers, these are all the words of a bare notice.
const other_bare_words: Set<Text> = set_of("""
  application applications apply date id job no number due please
  are at before by is of on the will midnight noon am pm a p m aest aedt
  """)

fn set_of(text: Str) -> Set<Text> { Set.of(text.words().map(word => Text(word))) }

const separators = ascii_set_where(c => not (c.is_letter() or c.is_digit()))

// Unlike `words.split`, this keeps capitals, since they're what marks a name. It only divides at
// ASCII punctuation and spaces, which is quick, and enough for cues that are all in English.
fn words_as_written(text: Str) -> List<Str> {
  text.split_in(separators).filter(word => not word.is_empty())
}

// True if the line ends like "Closing date:", so that the notice's detail is on the next one.
pub fn is_label(line: Str) -> Bool {
  line.ends_with(":") and has_cue(words_as_written(line).last_items(2))
}

// True if the full stop between these ends an abbreviation in a notice, as in "Ref. 4821".
pub fn continues_after_full_stop(before: Str, after: Str) -> Bool {
  last = (before.cut_last(' ').1 else before).trim_prefix("(").lower_ascii()
  is_unfinished = prefixes.has(last)
    or (abbreviations.has(last)
      and words_as_written(after).first() is some(next)
      and is_more_detail(next))
  is_unfinished and has_cue(words_as_written(before))
}

// These words seldom begin a sentence.
fn is_more_detail(word: Str) -> Bool { is_number_or_date(word) or word is "at" | "on" }

// A notice that's `bare` has no words that could describe a job, as in "Applications close 4 May".
// Any other may really be duties, as in "Call Telstra customers".
pub table Kind | is_notice: Bool {
  duties       | false
  notice       | true
  bare         | true
}

pub fn kind_of(sentence: Str) -> Kind {
  if not is_notice(sentence) { return :duties }
  if words_as_written(sentence).all(word => is_bare_word(word.lower_ascii())) {
    :bare
  } else {
    :notice
  }
}

fn is_bare_word(word: Str) -> Bool {
  has_digit(word) or dates.has(word) or other_bare_words.has(word) or cues.any(cue => cue == word)
}

pub fn is_notice(sentence: Str) -> Bool {
  words = words_as_written(sentence)
  words.size <= max_words
    and (has_email_address(sentence) or has_phone_number(sentence) or has_cue_and_detail(words))
}

fn has_email_address(sentence: Str) -> Bool {
  sentence.words().any(word => word.cut('@').1 is some(host) and host.has('.'))
}

fn has_phone_number(sentence: Str) -> Bool {
  var digits = 0
  for byte in sentence.bytes {
    if byte.is_digit() { digits += 1 } else if byte is not ' ' | '-' | '(' | ')' { digits = 0 }
    if digits == min_phone_digits { return true }
  }

  false
}

// A cue alone isn't enough, since a job may be to answer the phone or to close the shop.
fn has_cue_and_detail(words: [Str]) -> Bool {
  for at in 1..words.size {
    if not (has_digit(words[at]) or is_capitalized(words[at])) { continue }

    between = after_last_cue(words[..at].last_items(reach)) else continue
    if is_number_or_date(words[at]) or not leads_elsewhere(between) { return true }
  }

  false
}

// True if a name after these words belongs to a preposition, as in "enquiries from Medicare".
fn leads_elsewhere(words: [Str]) -> Bool {
  words.last_where(word => not (is_capitalized(word) or small_words.has(word))) is some(last)
    and prepositions.has(last)
}

fn is_capitalized(word: Str) -> Bool {
  word.bytes.decode_char(0) is some((first, _)) and unicode.is_upper(first)
}

fn is_number_or_date(word: Str) -> Bool { has_digit(word) or dates.has(word.lower_ascii()) }

fn has_digit(word: Str) -> Bool { word.bytes.any(byte => byte.is_digit()) }

fn has_cue(words: [Str]) -> Bool { after_last_cue(words) is not none }

// Returns the words that follow the last cue. What follows "close to" is a place, and no cue's.
fn after_last_cue(words: [Str]) -> [Str]? {
  for at, word in reverse words {
    if cues.any(cue => word.equals_no_case_ascii(cue)) {
      return if starts_with_close_to(words[at..]) { none } else { words[at + 1..] }
    }

    next = words.get(at + 1) else continue
    is_phrase = cue_phrases.any(((first, second)) => {
      word.equals_no_case_ascii(first) and next.equals_no_case_ascii(second)
    })

    if is_phrase { return words[at + 2..] }
  }

  none
}

fn starts_with_close_to(words: [Str]) -> Bool {
  words is [first, second, ..]
    and first.equals_no_case_ascii("close")
    and second.equals_no_case_ascii("to")
}
