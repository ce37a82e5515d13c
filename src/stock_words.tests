fn runs_in(text: Str) -> Set<Run> { Set.of(layout.paragraphs(text).flat_map(each => each.runs)) }

fn stock_positions(text: Str, stock: Str) -> List<Position> {
  positions(layout.paragraphs(text), runs_in(stock)).keys().sorted()
}

test stock_positions {
  "a b\nc d e f", "a b c d e"               => [0, 1, 2, 3, 4]
  "x a b c y", "a b\nc"                     => [1, 2, 3]
  "a b c", "a b c d"                        => []
  "a b\nRef 12\nc d", "a b c d"             => [0, 1, 4, 5]
  "To apply\nCall Mei", "To apply Call Mei" => [0, 1, 2, 3]
  "a. Call Mei. b", "a call mei b"          => [0, 1, 2, 3]
}

test "a run is stock if all of its words are, and only then" {
  found = runs(
    layout.paragraphs("About us\nWe bake bread and free parking too"),
    runs_in("""
      About us we bake bread
      And
      Free parking
      """),
  )
  expect found == runs_in("About us\nWe bake bread and free parking")
}
