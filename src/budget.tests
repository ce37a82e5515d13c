import ./ads { Ad }
import ./known { Known }
import ./samples { sample }

fn ids_of(positions: [Size], survey: Survey) -> List<Text> {
  survey.keys_of(positions).map(key => key.id)
}

// The ids of the ads that are chosen, in one word.
fn chosen(ads: [Ad], max_details: Size? = none, settled: [Size] = []) -> Text {
  survey = Survey.of(ads, 30)
  known = Known { settled: Set.of(settled.map(at => ads[at].key)) }
  ids_of(duplicates(survey, Selection(survey.ads, known, max_details)), survey).sorted().join("")
}

test "nothing is spent on ads that have no likely duplicate" {
  expect chosen([sample("a", "Baker"), sample("b", "Driver")]) == ""
  expect chosen([sample("a"), sample("b"), sample("c", "Driver", "Hunt")]) == "ab"
}

test "the advertiser's two latest ads for unrelated jobs are read for their stock" {
  others = [sample("c", "Cook"), sample("d", "Driver", posted: 1), sample("e", "Clerk", posted: 2)]
  expect chosen([sample("a"), sample("b")] + others) == "abde"
}

test "failing those, the two titles that share the fewest words are read" {
  ads = [
    sample("a", "Aged Care Worker"),
    sample("b", "Aged Care Worker"),
    sample("c", "Aged Care Worker", posted: 400),
    sample("d", "Aged Care Cook", posted: 300),
    sample("e", "Home Care Nurse", posted: 200),
    sample("f", "Home Care Nurse", posted: 100),
    sample("g", "Aged Care Driver", posted: 50),
  ]
  expect chosen(ads) == "abde"
  expect chosen(ads, 3) == ""
  expect chosen(ads[..3]) == "ab"
}

test "likely duplicates serve as each other's samples" {
  pairs = [sample("a"), sample("b"), sample("c", "Cook"), sample("d", "Cook")]
  expect chosen(pairs + [sample("e", "Clerk", posted: 2)]) == "abcd"
}

test "a pair is read with its samples or not at all" {
  ads = [sample("a"), sample("b"), sample("c", "Cook")]
  expect chosen(ads, 3) == "abc"
  expect chosen(ads, 2) == ""
  expect chosen(ads + [sample("x", "Clerk", "Hunt"), sample("y", "Clerk", "Hunt")], 2) == "xy"
}

test "a saved answer costs nothing, and changes nothing else about the choice" {
  ads = [sample("a"), sample("b"), sample("c", "Cook"), sample("d", "Clerk", "Hunt")]
  expect chosen(ads, 2, settled: [2]) == "abc"
  expect chosen(ads, 1, settled: [2, 3]) == ""
  expect chosen(ads, 0, settled: [0, 1, 2, 3]) == "abc"
}

test "a short budget goes to the likeliest pairs, and then the latest" {
  ads = [
    sample("a", "Cook", "Cafe"),
    sample("b", "Cook", "Cafe"),
    sample("c", "Clerk", "Hunt", posted: 9),
    sample("d", "Clerk", "Hunt"),
    Ad { ..sample("e"), teaser: "Early starts" },
    Ad { ..sample("f"), teaser: "Early starts" },
  ]
  expect [0, 3, 4, 6].map(limit => chosen(ads, limit)) == ["", "ef", "cdef", "abcdef"]
}

// The ids of the replacements that are asked for in each round, if these ads have been withdrawn.
// The limit only applies to the first choice.
fn replaced(ads: [Ad], gone: Str, max_details: Size? = none) -> List<Text> {
  survey = Survey.of(ads, 30)
  var round = duplicates(survey, Selection(survey.ads, Known {}, max_details))
  var selection = Selection(survey.ads, Known {}, none), rounds = List<Text>()
  loop {
    selection.add(round)
    selection.note_withdrawn(round.filter(ad => gone.contains(survey.ads[ad].key.id)))
    round = replacements(survey, selection)
    if round.is_empty() { return rounds }

    rounds.push(ids_of(round, survey).join(""))
  }
}

// Ads with these titles and ids, each posted too long before the last to be its likely duplicate.
fn far_apart(ids: Str, titles: [Str], advertiser: Str = "Acme") -> List<Ad> {
  List.filled_by(ids.size, at => sample(ids[at..at + 1], titles[at], advertiser, -100 * (at + 1)))
}

test "a sample is replaced until two are read, or none is left" {
  ads = far_apart("cdef", ["Cook", "Driver", "Clerk", "Nurse"]) + [sample("a"), sample("b")]
  expect replaced(ads, "ab").is_empty()
  expect replaced(ads, "d") == ["e"]
  expect replaced(ads, "ce") == ["e", "f"]
  expect replaced(ads, "cdef") == ["ef"]
}

test "another ad may replace one with its title, and no more than six are tried" {
  cooks: [Str] = ["Care Cook"; 7]
  carers = [sample("a", "Care Worker"), sample("b", "Care Worker")]
  ads = far_apart("cdefghij", cooks + ["Care Driver"]) + carers
  expect chosen(ads) == "abcj"
  expect replaced(ads, "c") == ["d"]
  expect replaced(ads, "cdefghi") == ["d", "e", "f", "g"]
  expect replaced(ads, "j").is_empty()
}

test "replacements go first to the pair that was chosen first, and not to one that was left out" {
  acmes = far_apart("cde", ["Cook", "Driver", "Nurse"]) + [sample("a"), sample("b")]
  clerks = [sample("p", "Clerk", "Hunt", 9), sample("q", "Clerk", "Hunt")]
  ads = acmes + far_apart("rst", ["Welder", "Vet", "Pilot"], "Hunt") + clerks
  expect replaced(ads, "cr") == ["te"]
  expect replaced(ads, "cr", 7) == ["t"]
}
