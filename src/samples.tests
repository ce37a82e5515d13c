// Ads and wording that several modules' tests share.
import time
import ./ads { Ad, Key, Place }

// Day 0 is Monday 2 November 2026.
pub fn day(number: Int) -> time.Date {
  time.Date { year: 2026, month: 11, day: 2 }.plus_days(number) else panic("it's near 2026")
}

// An ad on the board, in Sydney, that's listed for a week.
pub fn sample(id: Str, title: Str = "Baker", advertiser: Str = "Acme", posted: Int = 0) -> Ad {
  Ad {
    key: Key { source: :board, id },
    posted: day(posted),
    closes: day(posted + 6),
    advertiser,
    title,
    teaser: "",
    place: Place { state: :nsw, region: "Sydney" },
    pay: none,
  }
}
