import random
import ./samples { sample }

test "an ad that's on two pages is kept once" {
  expect distinct([sample("b"), sample("a"), sample("b")]) == [sample("a"), sample("b")]
}

test "the two services may use the same id for different ads" {
  partners = Ad { ..sample("a"), key: Key { source: :partner, id: "a" } }
  expect distinct([partners, sample("a")]) == [sample("a"), partners]
}

test "the same version of an edited ad is kept, whichever came first" {
  (before, after) = (sample("a", "Baker"), sample("a", "Head Baker"))
  expect distinct([before, after]).size == 1
  expect distinct([before, after]) == distinct([after, before])
}

test "shuffling and repeating ads changes nothing" (listed: List<Ad>, seed: u32) {
  var again = listed + listed, rng = random.new(seed)
  rng.shuffle(edit again)
  expect distinct(again) == distinct(listed)
}
