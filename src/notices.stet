// Recognizes the sentences that give a closing date, a reference or a contact. They say nothing
// about the job, a repost changes them, and two different jobs may have the same ones.

// A longer sentence is more likely to be a whole paragraph that has lost its punctuation.
const max_words = 40

// How many words after a cue its date, number or name may come.
const reach = 5

const min_phone_digits = 8

const cues: List<Text> = [
  "close", "closes", "closing", "deadline", "ref", "reference", "quote", "quoting", "contact",
  "call", "phone", "ring", "email", "enquiries", "questions",
]

// Each of these words is too common in duties to be a cue by itself.
const cue_phrases: List<(Text, Text)> = [
  ("apply", "by"),
  ("apply", "before"),
  ("job", "id"),
  ("job", "number"),
  ("ask", "for"),
  ("speak", "to"),
  ("speak", "with"),
  ("talk", "to"),
]

const separators = ascii_set_where(c => not (c.is_letter() or c.is_digit()))

pub fn is_notice(sentence: Str) -> Bool {
  words = sentence.split_in(separators).filter(word => not word.is_empty())
  words.size <= max_words
    and (has_email_address(sentence) or has_phone_number(sentence) or has_cue_and_detail(words))
}

fn has_email_address(sentence: Str) -> Bool {
  sentence.words().any(word => word.cut('@').1 is some(host) and host.has('.'))
}

fn has_phone_number(sentence: Str) -> Bool {
  var digits = 0
  for byte in sentence.bytes {
    if byte.is_digit() { digits += 1 } else if byte is not ' ' | '-' | '(' | ')' { digits = 0 }
    if digits == min_phone_digits { return true }
  }

  false
}

// A cue alone isn't enough, since a job may be to answer the phone or to close the shop.
fn has_cue_and_detail(words: [Str]) -> Bool {
  for at in 1..words.size {
    if is_number_or_name(words[at]) and has_cue(words[..at].last_items(reach)) { return true }
  }

  false
}

fn is_number_or_name(word: Str) -> Bool {
  word.get(0) is some('A'..='Z') or word.bytes.any(byte => byte.is_digit())
}

fn has_cue(words: [Str]) -> Bool {
  for at, word in words {
    if cues.any(cue => word.equals_no_case_ascii(cue)) { return true }

    next = words.get(at + 1) else break
    is_phrase = cue_phrases.any(((first, second)) => {
      word.equals_no_case_ascii(first) and next.equals_no_case_ascii(second)
    })

    if is_phrase { return true }
  }

  false
}
