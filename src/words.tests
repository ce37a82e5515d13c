test split {
  ""                          => []
  " -- "                      => []
  "Café Manager (Full-time)!" => ["cafe", "manager", "full", "time"]
  "CAFE\u{301}\u{a0}24/7"     => ["cafe", "24", "7"]
  "You’ll"                    => ["you", "ll"]
  "1\u{fe0f}\u{20e3}Nurse"    => ["1", "nurse"]
}

test name_key {
  "St. Kilda"   => "stkilda"
  " ST  KILDA " => "stkilda"
}

// Each row is a different word, with two ways to write it.
table Spelling | marked: Str         | plain: Str {
  cafe         | "Café"              | "cafe"
  pho          | "PHỞ"               | "pho"
  lodz         | "Łódź"              | "lodz"
  soren        | "Søren"             | "soren"
  izmir        | "İzmir"             | "izmir"
  keycap       | "1\u{fe0f}\u{20e3}" | "1"
  gardener     | "माली"              | "माली"
  root         | "मूल"                | "मूल"
  goods        | "माल"               | "माल"
  rice         | "ข้าว"               | "ข้าว"
  news         | "ข่าว"               | "ข่าว"
  my           | "МОЙ"               | "мой"
  mine         | "МОИ"               | "мои"
  gas          | "ｶﾞｽ"               | "ガス"
  dregs        | "ｶｽ"                | "カス"
  variant      | "葛\u{e0100}"       | "葛"
}

table Divider  | text: Str {
  space        | " "
  registered   | "®"
  trade_mark   | "™"
  emoji        | "™\u{fe0f} "
  service_mark | "℠"
  acute        | "´"
  stray_mark   | " \u{301}"
}

test "a text has just the words that were written, whatever marks are on or between them" (
  written: List<(Spelling, Divider)>,
) {
  typed = written.map(((word, divider)) => "{word.marked}{divider.text}").join("")
  text = each(typed, unicode.nfd(typed))
  plain = written.map(((word, _)) => Text(word.plain))
  expect split(text) == plain and name_key(text) == plain.join("")
  expect hashed(text) == hashed(plain.join(" "))
}

test "every accented Latin letter is the same as its plain one" {
  for code in 0xc0..0x2200 {
    letter = Char.of(u32(code)) else panic("it's below the surrogates")
    plain = unicode.nfd("{letter}").char_list()[0]
    if unicode.script(letter) == :latin { expect split("x{letter}x") == split("x{plain}x") }
  }
}

fn runs_in(text: Str) -> List<Run> { runs(hashed(text)) }

test "runs overlap, and are four words long" {
  expect runs_in("a b c d e") == runs_in("a b c d") + runs_in("b c d e")
  expect runs_in("a b c d") != runs_in("a b d c")
  expect runs_in("a b c") != runs_in("a b c a") and runs_in("a a") != runs_in("b b")
  expect runs_in("ab c d e") != runs_in("a bc d e")
}

test "case and punctuation don't change a run" {
  expect runs_in("• Bake bread, cakes & pies.") == runs_in("bake BREAD cakes pies")
}
