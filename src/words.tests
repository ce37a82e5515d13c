test split {
  ""                          => []
  " -- "                      => []
  "Café Manager (Full-time)!" => ["café", "manager", "full", "time"]
  "CAFE\u{301}\u{a0}24/7"     => ["café", "24", "7"]
  "You’ll"                    => ["you", "ll"]
}

test name_key {
  "St. Kilda"   => "stkilda"
  " ST  KILDA " => "stkilda"
}

test "runs overlap, and are four words long" {
  expect runs("a b c d e") == runs("a b c d") + runs("b c d e")
  expect runs("a b c d") != runs("a b d c")
  expect runs("ab c d e") != runs("a bc d e")
}

test "a short paragraph is one run, and a blank one is left out" {
  expect paragraphs("About us\r\n\r\n* * *\none two three four five").map(p => p.size) == [1, 2]
}

test "case and punctuation don't change a run" {
  expect runs("• Bake bread, cakes & pies.") == runs("bake BREAD cakes pies")
}
