import ./samples { about_the_agency, about_us, baking, icing }

fn wording(text: Str, stock: Str = "") -> Wording {
  stock_runs = layout.paragraphs(stock).flat_map(paragraph => paragraph.runs)
  Wording.of(layout.paragraphs(text), Set.of(stock_runs))
}

test "a copy with paragraphs added or reordered has all of the original" {
  reordered = baking.lines().reversed().join("\n")
  expect wording(baking).similarity(wording("{about_the_agency}\n{reordered}")) == 100
}

test "a changed word costs the four runs that it's in" {
  // There are 13 runs in the first paragraph, and 12 in the second.
  expect wording(baking).similarity(wording(baking.replace("four", "five"))) == 100 * 21 / 25
}

test "stock paragraphs don't count" {
  (first, second) = ("{about_us}\n{baking}", "{about_us}\n{icing}")
  expect wording(first).similarity(wording(second)) > 50
  expect wording(first, about_us).similarity(wording(second, about_us)) == 0
  expect wording(about_us, about_us).similarity(wording(about_us, about_us)) == 0
}

test "a stock paragraph goes as a whole, with the words that were filled in" {
  filled_in = about_us.replace("a friendly and", "a friendly baking and")
  expect wording(filled_in, about_us).runs.is_empty()
}

test "sentences are kept from a paragraph of stock if they have twenty runs" {
  stock = about_us.replace("\n", " ")
  kept = [22, 23].map(size => {
    sentence = List.filled_by(size, at => "word{at}").join(" ")
    wording("{stock} {sentence}", stock).runs.size
  })

  expect kept == [0, 20]
}

test "stock inside a job's own paragraph is removed too" {
  phrase = "an equal opportunity employer that welcomes people of all backgrounds"
  (first, second) = ("{baking} {phrase}".replace("\n", " "), "{icing} {phrase}".replace("\n", " "))
  expect wording(first).similarity(wording(second)) > 0
  expect wording(first, phrase).similarity(wording(second)) == 0
}

test "a paragraph isn't removed whole because set phrases have most of its words" {
  duties = "You will need to bake bread as part of a team on a rotating roster"
  phrases = "You will need to\nAs part of a\nTeam on a rotating"
  expect wording(duties, phrases).runs
    == wording("will need to bake bread as part of\non a rotating roster").runs
}

test "a heading that's stock doesn't hide duties that look like a contact" {
  duties = "Forklift driver needed for nights, call Dave on 0412 555 666"
  expect wording("About us\n{about_us}\n{duties}", "About us {about_us}") == wording(duties)
}

test "seven words in a row are too few to go by, and eight are enough" {
  expect wording("a b c d e f g").similarity(wording("a b c d e f g")) == 0
  expect wording("a b c d e f g h").similarity(wording("a b c d e f g h")) == 100
}
