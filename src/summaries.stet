// What an ad's summary says, in the form that it's compared in, and the rules on place, pay and
// dates that two ads for one vacancy have to meet.
import time
import ./ads { Ad, Pay }
import ./collections { count_shared }
import ./titles { Title }
import ./words { Run }

// The most days that there may be from an ad's last day to the day that it's reposted.
pub type Gap = Size

pub data Summary {
  advertiser: Text,
  title: Title,
  teaser: Set<Run>,
  region: (Text, Text),
  suburb: Text?,
  pay: Pay?,
  posted: time.Date,
  closes: time.Date?,
}

pub fn Summary.of(ad: Ad) -> Summary {
  claim result.posted == ad.posted and result.closes == ad.closes and result.pay == ad.pay
  claim result.region == (words.name_key(ad.place.state), words.name_key(ad.place.region))
  claim (result.suburb else "") == words.name_key(ad.place.suburb else "") and result.suburb != ""

  suburb = words.name_key(ad.place.suburb else "")
  Summary {
    advertiser: advertiser_key(ad.advertiser),
    title: Title.of(ad.title),
    teaser: Set.of(words.runs(words.hashed(ad.teaser))),
    region: (words.name_key(ad.place.state), words.name_key(ad.place.region)),
    suburb: if suburb.is_empty() { none } else { suburb },
    pay: ad.pay,
    posted: ad.posted,
    closes: ad.closes,
  }
}

pub fn is_company_word(word: Str) -> Bool { word is "the" | "pty" | "ltd" | "limited" | "inc" }

// One service may say "Acme" where the other says "ACME Pty. Ltd."
fn advertiser_key(name: Str) -> Text {
  words.split(name).filter(word => not is_company_word(word)).join("")
}

pub spec fn Summary.is_in_another_suburb_than(self, other: Summary) -> Bool {
  @suburb is some(ours) and other.suburb is some(theirs) and ours != theirs
}

// True if even the bottom of its range is more than a tenth above the top of the other's.
spec fn Summary.pays_far_more_than(self, other: Summary) -> Bool {
  @pay is some(ours) and other.pay is some(theirs) and 10 * (ours.low - theirs.high) > theirs.high
}

spec fn Summary.comes_too_long_after(self, other: Summary, gap: Gap) -> Bool {
  other.closes is some(last_day) and @posted.day_number() > last_day.day_number() + gap
}

pub spec fn Summary.could_be_one_vacancy_with(self, other: Summary, gap: Gap) -> Bool {
  @region == other.region
    and not @is_in_another_suburb_than(other)
    and not (@pays_far_more_than(other) or other.pays_far_more_than(self))
    and not (@comes_too_long_after(other, gap) or other.comes_too_long_after(self, gap))
}

// True unless the place, the pay or the dates show that the ads are for different vacancies.
pub fn Summary.fits(self, other: Summary, gap: Gap) -> Bool {
  claim result == @could_be_one_vacancy_with(other, gap)

  @region == other.region
    and suburbs_agree(@suburb, other.suburb)
    and pay_agrees(@pay, other.pay)
    and @is_posted_in_time(other, gap)
    and other.is_posted_in_time(self, gap)
}

pub fn suburbs_agree(a: Text?, b: Text?) -> Bool { a is none or b is none or a == b }

// The ranges may be a tenth apart, since a job that's hard to fill is often reposted with a rise.
fn pay_agrees(a: Pay?, b: Pay?) -> Bool {
  (some(one), some(other)) = (a, b) else return true
  10 * max(one.low, other.low) <= 11 * min(one.high, other.high)
}

fn Summary.is_posted_in_time(self, other: Summary, gap: Gap) -> Bool {
  closes = other.closes else return true
  time.days_between(closes, @posted) <= gap
}

// True if more than half of the shorter teaser is in the longer one.
pub fn Summary.has_teaser_like(self, other: Summary) -> Bool {
  2 * count_shared(@teaser, other.teaser) > min(@teaser.size, other.teaser.size)
}
