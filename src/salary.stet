// Pay as the services state it, which may be by the hour in one ad and by the year in its copy.
import json { Json }
import ./ads { Pay }

// The bound is far above any real pay, and keeps a yearly amount in range.
pub type Dollars = Decimal(2) where 0 <= it <= 100_000_000_000

// A full-time week in Australia is 38 hours.
pub table Unit | in_a_year: Int {
  hour         | 38 * 52
  day          | 5 * 52
  week         | 52
  month        | 12
  year         | 1
}

pub data Salary { min: Dollars, max: Dollars?, per: Unit }
  where min <= (max else min), "its min is above its max"

pub Salary is Json

// Returns none for a salary of 0, which advertisers give when they won't say.
pub fn Salary.yearly(self) -> Pay? {
  top = @max else @min
  if top == 0 { return none }

  Pay { low: @min.units * @per.in_a_year, high: top.units * @per.in_a_year }
}
