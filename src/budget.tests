import ./ads { Ad }
import ./samples { sample }

// The ids of the ads that are chosen, in one word.
fn chosen(ads: [Ad], max_details: Size? = none) -> Text {
  all = ads.map(ad => Summary.of(ad))
  choose(all, likely.pairs(all, 30), max_details).map(ad => ads[ad].key.id).sorted().join("")
}

test "nothing is spent on ads that have no likely duplicate" {
  expect chosen([sample("a", "Baker"), sample("b", "Driver")]) == ""
  expect chosen([sample("a"), sample("b"), sample("c", "Driver", "Hunt")]) == "ab"
}

test "the advertiser's two latest ads for unrelated jobs are read for their stock" {
  others = [sample("c", "Cook"), sample("d", "Driver", posted: 1), sample("e", "Clerk", posted: 2)]
  expect chosen([sample("a"), sample("b")] + others) == "abde"
}

test "failing those, the two titles that share the fewest words are read" {
  ads = [
    sample("a", "Aged Care Worker"),
    sample("b", "Aged Care Worker"),
    sample("c", "Aged Care Worker", posted: 400),
    sample("d", "Aged Care Cook", posted: 300),
    sample("e", "Home Care Nurse", posted: 200),
    sample("f", "Home Care Nurse", posted: 100),
    sample("g", "Aged Care Driver", posted: 50),
  ]
  expect chosen(ads) == "abde"
  expect chosen(ads, 3) == ""
  expect chosen(ads[..3]) == "ab"
}

test "likely duplicates serve as each other's samples" {
  pairs = [sample("a"), sample("b"), sample("c", "Cook"), sample("d", "Cook")]
  expect chosen(pairs + [sample("e", "Clerk", posted: 2)]) == "abcd"
}

test "a pair is read with its samples or not at all" {
  ads = [sample("a"), sample("b"), sample("c", "Cook")]
  expect chosen(ads, 3) == "abc"
  expect chosen(ads, 2) == ""
  expect chosen(ads + [sample("x", "Clerk", "Hunt"), sample("y", "Clerk", "Hunt")], 2) == "xy"
}

test "a short budget goes to the likeliest pairs, and then the latest" {
  ads = [
    sample("a", "Cook", "Cafe"),
    sample("b", "Cook", "Cafe"),
    sample("c", "Clerk", "Hunt", posted: 9),
    sample("d", "Clerk", "Hunt"),
    Ad { ..sample("e"), teaser: "Early starts" },
    Ad { ..sample("f"), teaser: "Early starts" },
  ]
  expect [0, 3, 4, 6].map(limit => chosen(ads, limit)) == ["", "ef", "cdef", "abcdef"]
}
