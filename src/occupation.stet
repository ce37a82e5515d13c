// Picks out the ads that --title asks for, and their part of each vacancy.
import time
import ./ads { Ad }
import ./weeks { Period, Vacancy }
import ./words

// The words that a title has to have. With none, it covers the whole market.
pub data Occupation { words: List<Text> = [] }

pub fn Occupation.of(text: Str) -> Occupation { Occupation { words: words.split(text) } }

// This doesn't go by a Title, which leaves out words such as "casual".
pub fn Occupation.covers(self, ad: Ad) -> Bool {
  claim result == every word in @words { words.split(ad.title).has(word) }

  @words.all(word => words.split(ad.title).has(word))
}

// Returns the vacancies that have an ad with the words, and leaves their other ads in.
pub fn Occupation.vacancies_among(self, all: [Vacancy]) -> List<Vacancy> {
  claim every ad: Ad {
    if @covers(ad) {
      result.sum(vacancy => vacancy.ads.count_of(ad))
        == all.sum(vacancy => vacancy.ads.count_of(ad))
    }
  }

  all.filter(vacancy => vacancy.ads.any(ad => @covers(ad)))
}

// Returns these vacancies without their other ads.
pub fn Occupation.parts_of(self, found: [Vacancy]) -> List<Vacancy> {
  claim result == found.map(vacancy => @part_of(vacancy))

  // No ad that has the words is lost or repeated, and no other is kept.
  claim every ad: Ad {
    result.sum(vacancy => vacancy.ads.count_of(ad))
      == if @covers(ad) { found.sum(vacancy => vacancy.ads.count_of(ad)) } else { 0 }
  }

  found.map(vacancy => @part_of(vacancy))
}

// Leaving out an original doesn't make its repost new.
fn Occupation.part_of(self, vacancy: Vacancy) -> Vacancy {
  require vacancy.ads.any(ad => @covers(ad))

  claim every ad: Ad {
    result.ads.count_of(ad) == if @covers(ad) { vacancy.ads.count_of(ad) } else { 0 }
  }

  claim if @words.is_empty() { result == vacancy }

  // In a week when one of its ads is up, it counts as the whole vacancy does. In others, it
  // doesn't.
  claim every week: Period {
    if week.first.weekday() == 1 and time.days_between(week.first, week.last) == 6 {
      result.status(week)
        == if result.ads.any(ad => week.has_listing_of(ad)) {
          vacancy.status(week)
        } else {
          :unlisted
        }
    }
  }

  var part = Vacancy { ads: vacancy.ads.filter(ad => @covers(ad)) }
  part.began_earlier = vacancy.began_earlier or vacancy.first_monday() < part.first_monday()
  prove every week: Period {
    if week.first.weekday() == 1 and time.days_between(week.first, week.last) == 6 {
      (part.first_monday() == week.first.day_number())
          == (week.first <= part.first_ad().posted <= week.last)
        and (vacancy.first_monday() < week.first.day_number())
          == (vacancy.first_ad().posted < week.first)
    }
  }

  part
}
