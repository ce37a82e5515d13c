import ./ads { Key }
import ./samples { day, sample }

const fortnight = Period { first: day(0), last: day(13) }

fn example(unread: Int, unchecked: Int = 0) -> Report {
  agencys = Ad {
    ..sample("p7", "Artisan Baker", "Hunt", posted: 8),
    key: Key { source: :partner, id: "p7" },
    closes: none,
    place: Place { state: "NSW", region: "Sydney", suburb: "Bondi" },
  }

  old_ad = sample("c", "Cook", posted: -20)
  Report(
    fortnight,
    [Vacancy { ads: [agencys, sample("a")] }, Vacancy { ads: [old_ad] }],
    unread,
    unchecked,
  )
}

test "the counts come first, and then the vacancies and their ads by date" {
  expect example(0).text() == """
    Week of     New  Continuing  Ads
    2026-11-02    1           0    1
    2026-11-09    0           1    1

    Vacancy 1: not listed in these weeks
      board/c  2026-10-13 to 2026-10-19  Acme  Cook  Sydney NSW

    Vacancy 2: new
      board/a     2026-11-02 to 2026-11-08  Acme  Baker          Sydney NSW
      partner/p7  2026-11-10 onward         Hunt  Artisan Baker  Bondi, Sydney NSW

    """
}

test "a delisted ad's line ends by saying so, and no other line is padded for it" {
  bondi = Place { state: "NSW", region: "Sydney", suburb: "Bondi" }
  ads = [Ad { ..sample("a"), is_delisted: true }, sample("b"), Ad { ..sample("c"), place: bondi }]
  expect Report(fortnight, [Vacancy { ads }], 0, 0).text().lines()[5..] == [
    "  board/a  2026-11-02 to 2026-11-08  Acme  Baker  Sydney NSW         delisted",
    "  board/b  2026-11-02 to 2026-11-08  Acme  Baker  Sydney NSW",
    "  board/c  2026-11-02 to 2026-11-08  Acme  Baker  Bondi, Sydney NSW",
  ]
}

test "unread duplicates are mentioned under the counts" {
  expect example(2).text().lines()[4]
    == "Some vacancies may be counted twice: the wording of 2 likely duplicates wasn't read."
}

test "unchecked stock is mentioned there too, after any unread duplicates" {
  merged = "Some vacancies may have been merged: the stock of 1 ad couldn't be checked."
  expect example(0, 1).text().lines()[3..6] == ["", merged, ""]
  expect example(2, 1).text().lines()[3..7] == ["", example(2).text().lines()[4], merged, ""]
}

test "an ad can't add lines to the report, or send escapes to the terminal" {
  report = Report(fortnight, [Vacancy { ads: [sample("a", "x\nVacancy 9\u{1b}[2J")] }], 0, 0)
  expect report.text().contains("x\u{fffd}Vacancy 9\u{fffd}[2J")
}
