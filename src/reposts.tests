fn repeats(first: Str, second: Str) -> Bool { Body.of(first).repeats(Body.of(second)) }

test "case, punctuation and line breaks don't matter" {
  expect repeats(
    "You'll earn $90,000.\nFull-time café work!",
    "youll earn 90000 FULL TIME CAFÉ work",
  )
}

test "words aren't let off just because a notice has them somewhere" {
  contact = "Call Mei about days or nights."
  expect not repeats("Work days. {contact}", "Work nights. {contact}")
}

test "a notice with no words doesn't hide the next one" {
  expect repeats("@.!CLOSE THE SHOP", "Close the shop")
}

test "hundreds of notices don't take long" {
  contacts = "Call Mei. ".repeat(300)
  expect not repeats("{contacts}Work days.", "{contacts}Work nights.")
  expect repeats("{contacts}Close the shop.", "{contacts}CLOSE THE SHOP.")
}

// These are few and alike, so that drawn descriptions often have the same words.
table Line | text: Str       | is_notice: Bool {
  blank    | "--"            | false
  call     | "Call"          | false
  name     | "Mei"           | false
  lower    | "call mei"      | false
  contact  | "Call Mei"      | true
  longer   | "Mei, call Mei" | true
}

type Lines = List<Line> where it.size <= 5

// Returns the words that are left by each choice of notices to leave out.
fn readings(lines: [Line]) -> List<List<Text>> {
  var found: List<List<Text>> = [[]]
  for line in lines {
    kept = found.map(reading => reading + words.split(line.text))
    found = if line.is_notice { found + kept } else { kept }
  }

  found
}

test "matches a simple model" (first: Lines, second: Lines) {
  separator = each("\n", ". ")
  texts = [first, second].map(lines => lines.map(line => line.text).join(separator))
  expect repeats(texts[0], texts[1]) == Set.of(readings(first)).has_any(Set.of(readings(second)))
}
