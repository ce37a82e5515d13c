fn groups(suburbs: [Text?], links: [(Size, Size)]) -> List<List<Size>> {
  members(labels(suburbs, links.map(((first, second)) => Pair { first, second })))
}

test "a chain of links is one group, and an ad with no link is another" {
  expect groups([none, none, none, none], [(2, 3), (0, 2)]) == [[0, 2, 3], [1]]
  expect groups([], []).is_empty()
}

test "an ad with no suburb goes with its strongest link, and doesn't merge two suburbs" {
  suburbs: List<Text?> = ["bondi", "manly", none]
  expect groups(suburbs, [(1, 2), (0, 2)]) == [[0], [1, 2]]
  expect groups(suburbs, [(0, 2), (1, 2)]) == [[0, 2], [1]]
}

test "an ad with no suburb can bridge two in the same one" {
  expect groups(["bondi", "bondi", none], [(1, 2), (0, 2)]) == [[0, 1, 2]]
}

type Position = Size where it < 6
type Suburb = bondi | manly

test "matches a simple model" (places: [Suburb?; 6], links: List<(Position, Position)>) {
  suburbs: List<Text?> = places.map(place => place.map(suburb => Text(suburb.name)))
  within_suburbs = links.filter(link => places[link.0] == places[link.1])

  var expected: List<List<Size>> = [[0], [1], [2], [3], [4], [5]]
  for (a, b) in within_suburbs + links {
    merged = expected.filter(group => group.has(a) or group.has(b)).flat_map(group => group)
    if Set.of(merged.filter_map(ad => places[ad].map(suburb => Int(suburb)))).size > 1 { continue }

    expected.retain(group => not group.has(a) and not group.has(b))
    expected.push(merged.sorted())
  }

  expect groups(suburbs, links.map(link => (Size(link.0), Size(link.1)))) == expected.sorted()
}
