import random
import ./samples { sample }

test "an ad that's on two pages is kept once" {
  expect distinct([sample("b"), sample("a"), sample("b")]) == [sample("a"), sample("b")]
}

test "the two services may use the same id for different ads" {
  partners = Ad { ..sample("a"), key: Key { source: :partner, id: "a" } }
  expect distinct([partners, sample("a")]) == [sample("a"), partners]
}

test "the same version of an edited ad is kept, whichever came first" {
  (before, after) = (sample("a", "Baker"), sample("a", "Head Baker"))
  expect distinct([before, after]).size == 1
  expect distinct([before, after]) == distinct([after, before])
}

test "an odd ad's id can't add a line to its warning" {
  warning = Ad { ..sample("a\nb"), has_odd_pay: true }.warning() else panic("it's odd")
  expect warning.unquoted().lines().size == 1 and warning.starts_with(`board/"a\x0ab": `)
}

test "shuffling and repeating ads changes nothing" (listed: List<Ad>, seed: u32) {
  var again = listed + listed, rng = random.new(seed)
  rng.shuffle(edit again)
  expect distinct(again) == distinct(listed)
}
