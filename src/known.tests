fn keys(ids: Str) -> List<Key> { ids.chars.map(id => Key { source: :board, id: "{id}" }) }

test "a saved answer is kept even when there's no room left" {
  known = Known { settled: Set.of(keys("bd")) }
  expect [0, 1, 2, 3].map(room => known.affordable(keys("abcde"), room))
    == [keys("bd"), keys("abd"), keys("abcd"), keys("abcde")]
}
