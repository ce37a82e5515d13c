// Counts the new and continuing vacancies in each week.
import time
import ./ads { Ad }

// One opening, and the ads for it.
pub data Vacancy {
  ads: List<Ad>,
  began_earlier: Bool = false,  // an ad that's left out was posted in an earlier week than these
} where not ads.is_empty()

// The days from `first` to `last`, including both.
pub data Period { first: time.Date, last: time.Date } where first <= last

// Returns the weeks, Monday to Sunday, that the period touches. It returns none if one of them
// isn't wholly in the calendar.
pub fn Period.whole_weeks(self) -> Period? {
  claim if result is some(weeks) {
    weeks.first.weekday() == 1
      and weeks.last.weekday() == 7
      and 0 <= time.days_between(weeks.first, @first) < 7
      and 0 <= time.days_between(@last, weeks.last) < 7
  }

  first = try @first.plus_days(1 - @first.weekday())
  last = try @last.plus_days(7 - @last.weekday())
  Period { first, last }
}

pub fn Period.has_listing_of(self, ad: Ad) -> Bool {
  ad.posted <= @last and (ad.closes else @last) >= @first
}

// A vacancy is `unlisted` in a period when none of its ads is up, as it is between two of them.
pub type Status = new | continuing | unlisted

pub fn Vacancy.status(self, period: Period) -> Status {
  // A vacancy is new when its first ad is posted, and a repost never makes it new again.
  claim (result == :new)
    == (not @began_earlier
      and @ads.all(ad => ad.posted >= period.first)
      and @ads.any(ad => ad.posted <= period.last))

  // After that, it's continuing whenever one of its ads is up.
  claim (result == :continuing)
    == ((@began_earlier or @ads.any(ad => ad.posted < period.first))
      and @ads.any(
        ad => ad.posted <= period.last and not (ad.closes is some(day) and day < period.first)
      ))

  if not @began_earlier and period.first <= @first_ad().posted <= period.last { return :new }
  if @ads.any(ad => period.has_listing_of(ad)) { :continuing } else { :unlisted }
}

pub fn Vacancy.first_ad(self) -> read Ad {
  @ads.min_by(ad => ad.posted) else panic("a vacancy has an ad")
}

// Returns the day number of the Monday in its first ad's week.
pub fn Vacancy.first_monday(self) -> Int {
  posted = @first_ad().posted
  posted.day_number() + 1 - posted.weekday()
}

// No vacancy is counted as new twice.
pub proof fn is_new_only_once(vacancy: Vacancy, earlier: Period, later: Period) {
  require earlier.last < later.first

  claim vacancy.status(earlier) != :new or vacancy.status(later) != :new
}

pub data Counts { period: Period, new: Int, continuing: Int, ads: Int }

pub fn count(vacancies: [Vacancy], period: Period) -> Counts {
  claim result.period == period
  claim result.new == vacancies.count(vacancy => vacancy.status(period) == :new)
  claim result.continuing == vacancies.count(vacancy => vacancy.status(period) == :continuing)

  Counts {
    period,
    new: vacancies.count(vacancy => vacancy.status(period) == :new),
    continuing: vacancies.count(vacancy => vacancy.status(period) == :continuing),
    ads: vacancies.sum(vacancy => vacancy.ads.count(ad => period.has_listing_of(ad))),
  }
}

// True if these are the period's days, seven at a time, with none left out or repeated.
pub spec fn has_each_week(weekly: [Counts], weeks: Period) -> Bool {
  last_day = time.days_between(weeks.first, weeks.last)
  weekly.size == last_day / 7 + 1 and every at, week in weekly {
    time.days_between(weeks.first, week.period.first) == 7 * at
      and time.days_between(weeks.first, week.period.last) == min(7 * at + 6, last_day)
  }
}

pub spec fn Counts.are_of(self, vacancies: [Vacancy]) -> Bool {
  @new == vacancies.count(vacancy => vacancy.status(@period) == :new)
    and @continuing == vacancies.count(vacancy => vacancy.status(@period) == :continuing)
}

// Returns the counts for each seven days of a period of whole weeks.
pub fn count_weekly(vacancies: [Vacancy], weeks: Period) -> List<Counts> {
  claim has_each_week(result, weeks)
  claim every week in result { week.are_of(vacancies) }

  days = weeks.first.through(weeks.last)
  List.filled_by(days.size.ceil_div(7), at => {
    count(vacancies, Period { first: days[7 * at], last: days[min(7 * at + 6, days.size - 1)] })
  })
}
