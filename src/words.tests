test split {
  ""                          => []
  " -- "                      => []
  "Café Manager (Full-time)!" => ["café", "manager", "full", "time"]
  "CAFE\u{301}\u{a0}24/7"     => ["café", "24", "7"]
  "You’ll"                    => ["you", "ll"]
}

test name_key {
  "St. Kilda"   => "stkilda"
  " ST  KILDA " => "stkilda"
}

fn runs_in(text: Str) -> List<Run> { runs(hashed(text)) }

test "runs overlap, and are four words long" {
  expect runs_in("a b c d e") == runs_in("a b c d") + runs_in("b c d e")
  expect runs_in("a b c d") != runs_in("a b d c")
  expect runs_in("ab c d e") != runs_in("a bc d e")
}

test "a short paragraph is one run, and a blank one is left out" {
  expect paragraphs("About us\r\n\r\n* * *\none two three four five").map(p => p.runs.size)
    == [1, 2]
}

test "case and punctuation don't change a run" {
  expect runs_in("• Bake bread, cakes & pies.") == runs_in("bake BREAD cakes pies")
}

test "a closing date, a reference or a contact is split off, wherever it comes" {
  found = paragraphs("Bake bread. Keen? Call Mei! Ice cakes.\nRef 12. Write to a@b.example")
  expect found == paragraphs("Bake bread. Ice cakes.\nKeen? Call Mei\nRef 12. Write to a@b.example")
  expect found.map(paragraph => paragraph.is_notice) == [false, true, true]
}
