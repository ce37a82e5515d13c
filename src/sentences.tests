import ./words

test lines {
  " Bake\u{a0}bread\t daily \r\n\r\nSweep" => ["Bake bread daily", "Sweep"]
  "Closing date:\n\n4 December\nSweep"     => ["Closing date: 4 December", "Sweep"]
  "Call centre duties:\nBook visits"       => ["Call centre duties:", "Book visits"]
  "Contact:"                               => ["Contact:"]
}

test split {
  "Bake. Ice! Sweep."                 => ["Bake", "Ice", " Sweep."]
  "Ref. no. 12. Sweep"                => ["Ref. no. 12", "Sweep"]
  "Call Dr. Mei. Sweep"               => ["Call Dr. Mei", "Sweep"]
  "Closes 15 Nov. No agencies"        => ["Closes 15 Nov", "No agencies"]
  "Help people with MS. Call Mei"     => ["Help people with MS", "Call Mei"]
  "Answer the phone. 38 hours a week" => ["Answer the phone", "38 hours a week"]
}

test "no word is lost or moved" (description: Text) {
  found = lines(description).flat_map(line => split(line).flat_map(each => words.split(each)))
  expect found == words.split(description)
}
