import ./samples { day, sample }

fn days(first: Int, last: Int) -> Period { Period { first: day(first), last: day(last) } }

// The new vacancies, the continuing ones and the ads, in each of four weeks.
fn weekly(vacancies: [List<Ad>]) -> List<(Int, Int, Int)> {
  counts = count_weekly(vacancies.map(ads => Vacancy { ads }), days(0, 27))
  counts.map(week => (week.new, week.continuing, week.ads))
}

test "a period is widened to whole weeks" {
  expect days(0, 6).whole_weeks() == days(0, 6)
  expect days(6, 7).whole_weeks() == days(0, 13)

  last_day = time.Date { year: 9999, month: 12, day: 31 }
  expect Period { first: day(0), last: last_day }.whole_weeks() is none
}

test "a vacancy is new once, continues when it's reposted, and isn't counted in between" {
  ads = [sample("repost", posted: 20), sample("original"), sample("copy")]
  expect weekly([ads]) == [(1, 0, 2), (0, 0, 0), (0, 1, 1), (0, 1, 1)]
}

test "a repost of an ad from before the period isn't new" {
  expect weekly([[sample("a", posted: -20), sample("b")]])[0] == (0, 1, 1)
}

test "an ad with no end continues in every later week" {
  ad = Ad { ..sample("a", posted: 13), closes: none }
  expect weekly([[ad]]) == [(0, 0, 0), (1, 0, 1), (0, 1, 1), (0, 1, 1)]
}

test "ads that are outside the period aren't counted" {
  counts = weekly([[sample("a", posted: -7)], [sample("b", posted: 28)]])
  expect counts == List.filled(4, (0, 0, 0))
}
