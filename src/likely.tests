import ./ads { Ad, Place }
import ./samples { sample }

fn pairs_among(ads: [Ad]) -> List<(Int, Int)> {
  pairs(ads.map(ad => Summary.of(ad)), 30).map(pair => (Int(pair.first), Int(pair.second))).sorted()
}

test "a like title makes a pair likely, if the dates fit" {
  ads = [
    sample("a", "Pastry Chef"),
    sample("b", "Sous Chef"),
    sample("c", "Senior Pastry Chef"),
    sample("d", "Pastry Chef", posted: 37),
  ]
  expect pairs_among(ads) == [(0, 2)]
}

test "a like teaser makes a pair likely, whatever the titles" {
  teaser = "Bake sourdough in our wood fired ovens"
  agencys = Ad { ..sample("b", "Artisan"), teaser: "{teaser}. Apply now!" }
  expect pairs_among([Ad { ..sample("a"), teaser }, agencys, sample("c", "Driver")]) == [(0, 1)]
}

table Phrase | text: Str {
  blank      | ""
  short      | "x"
  two        | "x y"
  another    | "y z"
  long       | "v w x y z"
  longer     | "u v w x y z"
}

data Draft { title: Phrase, teaser: Phrase, is_in_perth: Bool, posted: u8 }

fn Draft.ad(self) -> Ad {
  place = Place { state: "WA", region: if @is_in_perth { "Perth" } else { "Pilbara" } }
  Ad { ..sample("a", @title.text, posted: @posted / 4), teaser: @teaser.text, place }
}

test "the indexes find the same pairs as comparing every two ads" (drafts: List<Draft>) {
  ads = drafts.map(draft => draft.ad())
  all = ads.map(ad => Summary.of(ad))
  var expected = List<(Int, Int)>()
  for first in 0..all.size {
    for second in first + 1..all.size {
      if is_likely(all[first], all[second], 30) { expected.push((first, second)) }
    }
  }

  expect pairs_among(ads) == expected
}
