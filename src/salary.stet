// Pay as the services state it, which may be by the hour in one ad and by the year in its copy.
import json { Json }
import ./ads { Pay }

// This is far above any real pay, and keeps a yearly amount in range.
const max_dollars = 100_000_000_000.0

// A full-time week in Australia is 38 hours.
table Unit | in_a_year: Int {
  hour     | 38 * 52
  day      | 5 * 52
  week     | 52
  month    | 12
  year     | 1
}

// A number of dollars, which may have any fraction of a cent. Money is often written in quotes.
type Amount = number(json.Number) | quoted(Text)

Amount is Json { tag = :untagged }

// Returns none unless it's a number that pay could be.
fn Amount.dollars(self) -> F64? {
  dollars = match self {
    :number(number) => try number.float()
    :quoted(text) => try text.to_float()
  }

  if 0.0 <= dollars <= max_dollars { dollars } else { none }
}

data Salary { min: Amount, max: Amount?, per: Unit }
  where min.dollars() is some(low) and (max else min).dollars() is some(high) and low <= high

Salary is Json

// Returns the pay that a service's field states, and whether it's odd. Whatever is there that isn't
// a Salary is odd, and counts as no pay.
pub fn read(field: json.RawJson?) -> (Pay?, Bool) {
  written = field else return (none, false)
  salary = written.decode<Salary?>() catch _ { return (none, true) }
  (salary?.yearly(), false)
}

// Returns none for a salary of 0, which advertisers give when they won't say.
fn Salary.yearly(self) -> Pay? {
  top = @max else @min
  if top.dollars() == 0.0 { return none }

  Pay { low: cents_in_a_year(@min, @per), high: cents_in_a_year(top, @per) }
}

fn cents_in_a_year(amount: Amount, per: Unit) -> Size {
  dollars = amount.dollars() else panic("a salary's amounts are in range")
  Size((dollars * F64(100 * per.in_a_year)).round().to_int() else panic("so is a year of them"))
}
