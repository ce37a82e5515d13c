// Ads and wording that several modules' tests share.
import time
import ./ads { Ad, Key, Place }

// Day 0 is Monday 2 November 2026.
pub fn day(number: Int) -> time.Date {
  time.Date { year: 2026, month: 11, day: 2 }.plus_days(number) else panic("it's near 2026")
}

// An ad on the board, in Sydney, that's listed for a week.
pub fn sample(id: Str, title: Str = "Baker", advertiser: Str = "Acme", posted: Int = 0) -> Ad {
  Ad {
    key: Key { source: :board, id },
    posted: day(posted),
    closes: day(posted + 6),
    advertiser,
    title,
    teaser: "",
    place: Place { state: "NSW", region: "Sydney" },
    pay: none,
  }
}

pub const about_us = """
  Acme is a proud family business that has served Australian communities for more than sixty years.
  We offer paid parental leave, flexible hours, staff discounts and a friendly and supportive team.
  We are an equal opportunity employer, and welcome applications from people of all backgrounds.
  """

pub const about_the_agency = """
  Hunt Recruitment places talented people with leading employers across every state and territory.
  Send your resume to our consultants today, or call for a confidential chat about your next move.
  """

pub const baking = """
  You will shape and bake sourdough loaves from four each morning in our wood fired ovens.
  Bring a trade certificate and at least two years spent working with long fermented doughs.
  """

pub const icing = """
  Decorate wedding cakes to order, piping buttercream and modelling sugar flowers by hand.
  Show us a portfolio of celebration designs that demonstrates patience and an eye for colour.
  """

pub const driving = """
  Deliver chilled stock to cafes around the inner west, starting before dawn on weekdays.
  A medium rigid licence and a clean driving record are both essential for this position.
  """
