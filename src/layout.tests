import ./words { hashed }

test "a short paragraph is one run, and a blank one is left out" {
  expect paragraphs("About us\r\n\r\n* * *\none two three four five").map(p => p.runs.size)
    == [1, 2]
}

fn unplaced(description: [Paragraph]) -> List<Paragraph> {
  description.map(paragraph => Paragraph {
    ..paragraph,
    sentences: paragraph.sentences.map(sentence => Sentence { ..sentence, start: 0 }),
  })
}

test "a closing date, a reference or a contact is split off, wherever it comes" {
  found = paragraphs("Bake bread. Keen? Call Mei! Ice cakes.\nRef 12. Write to a@b.example")
  expect unplaced(found)
    == unplaced(paragraphs("Bake bread. Ice cakes.\nKeen? Call Mei\nRef 12. Write to a@b.example"))
  expect found.map(paragraph => paragraph.kind) == [:duties, :notice, :bare, :notice]
}

test "a description is read in the order that it's written, with its notices and without" {
  found = paragraphs("Bake bread. Call Mei! Ice cakes.\nSweep")
  expect found.map(paragraph => paragraph.positions()) == [[0, 1, 4, 5], [2, 3], [6]]
  expect readings(found) == [
    Reading {
      words: hashed("bake bread call mei ice cakes sweep"),
      positions: [0, 1, 2, 3, 4, 5, 6],
    },
    Reading { words: hashed("bake bread ice cakes sweep"), positions: [0, 1, 4, 5, 6] },
  ]
}

test "one reading is enough if no notice comes between the other words" {
  text = each("Ref 12\nBake bread.\nSweep\nCall Mei", "Bake bread", "Call Mei", "")
  expect readings(paragraphs(text)).map(reading => reading.words) == [hashed(text)]
}
