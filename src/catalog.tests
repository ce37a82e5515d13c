import ./samples { day, sample }

fn days(first: Int, last: Int) -> Period { Period { first: day(first), last: day(last) } }

fn Catalog.list(edit self, ad: Ad, searched: Period = days(0, 6)) {
  if @news_of(ad, searched) is some(entry) { @apply(entry) }
}

fn Catalog.closing_days(self, searched: Period) -> List<time.Date?> {
  @delisted(Set(), searched, 30).map(ad => ad.closes)
}

test "an answer is good until any part of its ad changes, even if it changes back" {
  ad = sample("a")
  changed = each(
    Ad { ..ad, title: "baker" },
    Ad { ..ad, advertiser: "Hunt" },
    Ad { ..ad, teaser: "Early starts" },
    Ad { ..ad, place: ads.Place { ..ad.place, suburb: "Bondi" } },
    Ad { ..ad, pay: ads.Pay { low: 1, high: 2 } },
    Ad { ..ad, posted: day(1) },
    Ad { ..ad, closes: none },
  )
  var catalog = Catalog()
  catalog.list(ad)
  catalog.apply(:answered(ad.key, each<Text?>("Bake.", none)))
  catalog.list(ad, days(0, 13))
  expect catalog.has_answer(ad.key)

  catalog.list(changed)
  expect not catalog.has_answer(ad.key)
  catalog.list(ad)
  expect not catalog.has_answer(ad.key)
}

test "listing an ad again, for the same weeks or earlier ones, adds nothing to the store" {
  var catalog = Catalog()
  catalog.list(sample("a"), days(0, 13))
  expect catalog.news_of(sample("a"), days(0, each(6, 13))) is none
}

test "a delisted ad closes by the latest Sunday of any run that listed any version of it" {
  (closes, expected) = each<(time.Date?, Int)>((day(19), 19), (day(21), 20), (none, 20))
  var catalog = Catalog()
  catalog.list(sample("a"), days(0, 20))
  catalog.list(Ad { ..sample("a"), closes }, days(0, 6))
  expect catalog.closing_days(days(0, 27)) == [some(day(expected))]
}

test "a delisted ad is only kept if it was up on a day that's searched" {
  var catalog = Catalog()
  catalog.list(Ad { ..sample("a"), closes: none })
  periods = [days(-7, -1), days(-7, 0), days(6, 13), days(7, 13)]
  expect periods.map(period => catalog.closing_days(period).size) == [0, 1, 1, 0]
  expect catalog.delisted(Set.of([sample("a").key]), days(0, 6), 30).is_empty()
}

test "an ad that was listed before it was posted closes on the day it's posted" {
  var catalog = Catalog()
  catalog.list(sample("a", posted: 9))
  expect catalog.closing_days(days(0, 13)) == [some(day(9))]
}

test "a closing date that's too early only hides an ad until it's been listed in spite of that" {
  ad = Ad { ..sample("a", posted: 9), closes: day(9), odd_closing: day(2) }
  var catalog = Catalog()
  catalog.list(ad, days(2, 13))
  expect [2, 3].map(first => catalog.closing_days(days(first, 13)).size) == [1, 0]

  catalog.list(ad, days(3, 13))
  catalog.list(ad, days(0, 13))
  expect catalog.closing_days(days(7, 13)) == [some(day(9))]
}

test "a bump may change the pay or how a name is written, but no part of the place" {
  later = sample("a", posted: 7)
  (moved, first_day) = each(
    (Ad { ..later, pay: ads.Pay { low: 1, high: 2 } }, 0),
    (Ad { ..later, title: "URGENT: baker", advertiser: "ACME Pty Ltd" }, 0),
    (Ad { ..later, place: ads.Place { ..later.place, suburb: "Bondi" } }, 7),
    (Ad { ..later, place: ads.Place { ..later.place, state: "VIC" } }, 7),
  )
  var catalog = Catalog()
  catalog.list(sample("a"))
  catalog.list(moved)
  expect catalog.first_posted(moved, 30) == day(first_day)
}
