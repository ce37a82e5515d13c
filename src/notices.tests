test is_notice {
  "Applications close Sunday 15 November at midnight" => true
  "CLOSING DATE: 4/12/26"                  => true
  "Apply by 5pm on the last day of the month" => true
  "Quote reference REQ482113."             => true
  "Job ID: a7731"                          => true
  "Contact our clinical manager, Priya Raman" => true
  "Ask for Mei"                            => true
  "Tom is on (02) 9555-0101"               => true
  "Write to jobs@banksia.example"          => true
  "Answer the phone and close the shop each night" => false
  "Work in our Parramatta contact centre"  => false
  "Apply dressings under the eye of an RN" => false
  "Take each call politely and then log it in Xero" => false
  "Earn $80,000 - $90,000 @ head office"   => false
  ""                                       => false
  "Offices close to Central station"       => false
  "Handle enquiries from Medicare and the NDIS" => false
  "Applications close in December"         => true
  "Deadline for Applications: 4/12/26"     => true
  "For work in Sydney, call Mei"           => true
  "Call Telstra customers"                 => true
}

test "a notice has at most forty words" {
  expect is_notice("{"and ".repeat(38)}call Mei")
  expect not is_notice("{"and ".repeat(39)}call Mei")
}

test kind_of {
  "Applications close at 5 p.m. on Friday 4 December" => :bare
  "Please quote reference REQ482113."                 => :bare
  "Phone (02) 9555 0101"                              => :bare
  "Close the shop at 9pm"                             => :notice
  "Baker wanted, applications close 4 May"            => :notice
  "Please apply"                                      => :duties
}

// ## Each word and limit
// The words are written out again here, so that a slip in notices.stet can't change them too.

const expected_cues: List<Text> = [
  "close", "closes", "closing", "deadline", "ref", "reference", "quote", "quoting", "contact",
  "call", "phone", "ring", "email", "enquiries", "questions",
]

const expected_phrases: List<Text> = [
  "apply by", "apply before", "due by", "job id", "job no", "job number", "ask for", "speak to",
  "speak with", "talk to",
]

test "no cue or cue phrase is left out of these tests" {
  expect cues == expected_cues
  expect cue_phrases.map(((first, second)) => "{first} {second}") == expected_phrases
}

test "each cue and cue phrase makes a notice of a name or a number, but not by itself" {
  written = each(expected_cues + expected_phrases)
  cue = each(written, written.upper_ascii())
  expect is_notice("{cue} Priya") and is_notice("{cue} 4821")
  expect not is_notice("{cue} whenever you like")
  expect is_label("{cue}:")
}

test "neither word of a cue phrase is a cue without the other" {
  word = each(expected_phrases.flat_map(phrase => phrase.words().map(part => Text(part))))
  expect not is_notice("{word} Priya")
}

test "a cue's name or number is among the five words after it" {
  between = each(0..=7)
  expect is_notice("call {"and ".repeat(between)}Mei") == (between < 5)
}

test "a phone number has eight digits or more, however they're divided" {
  (count, divider) = (each(1..=12), each("", " ", "-", "(", ")", ") "))
  expect is_notice("Tom is on {"5{divider}".repeat(count)}") == (count >= 8)
}

test "two shorter numbers don't make a phone number" {
  divider = each(",", ".", "/", " to ", " - $")
  expect not is_notice("Lift 1000{divider}2000 cartons")
}

const expected_short_dates =
  "mon tue tues wed thu thur thurs fri sat sun jan feb mar apr jun jul aug sep sept oct nov dec"

test "a title's or a reference's full stop never ends a notice" {
  prefix = each("Dr", "Mr", "Mrs", "Ms", "Prof", "Ref")
  expect continues_after_full_stop("Contact {prefix}", "Raman")
}

test "another abbreviation's full stop ends a notice unless more of its detail follows" {
  abbreviation = each("{expected_short_dates} no ext a.m p.m".words().map(word => Text(word)))
  before = "Closes {abbreviation}"
  expect continues_after_full_stop(before, each("15", "Friday", "at noon", "on the day"))
  expect not continues_after_full_stop(before, "Bake the bread")
}

test "no cue, date or word such as please makes a notice more than bare" {
  others = """
    {expected_short_dates} monday tuesday wednesday thursday friday saturday sunday
    january february march april may june july august september october november december
    application applications apply date id job no number due please
    are at before by is of on the will midnight noon am pm a p m aest aedt
    """
  word = each(expected_cues + others.words().map(other => Text(other)))
  expect kind_of("Closes 4 {word}") == :bare
}
