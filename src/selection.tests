import ./samples { sample }

test "a saved answer is kept even when there's no room left" {
  all = ["a", "b", "c", "d", "e"].map(id => sample(id))
  known = Known { settled: Set.of([all[1].key, all[3].key]) }
  kept = [0, 1, 2, 3].map(limit => Selection(all, known, limit).affordable([0, 1, 2, 3, 4]))
  expect kept == [[1, 3], [0, 1, 3], [0, 1, 2, 3], [0, 1, 2, 3, 4]]
}
