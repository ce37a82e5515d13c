// Picks out the ads that --title asks for, and their part of each vacancy.
import ./ads { Ad }
import ./weeks { Vacancy }
import ./words

// The words that a title has to have. With none, it covers the whole market.
pub data Occupation { words: List<Text> = [] }

pub fn Occupation.of(text: Str) -> Occupation { Occupation { words: words.split(text) } }

// This doesn't go by a Title, which leaves out words such as "casual".
pub fn Occupation.covers(self, ad: Ad) -> Bool {
  @words.all(word => words.split(ad.title).has(word))
}

// Returns the vacancies that have an ad with the words, and leaves their other ads in.
pub fn Occupation.vacancies_among(self, all: [Vacancy]) -> List<Vacancy> {
  all.filter(vacancy => vacancy.ads.any(ad => @covers(ad)))
}

// Returns the vacancy without its other ads. Leaving out an original doesn't make its repost new.
pub fn Occupation.part_of(self, vacancy: Vacancy) -> Vacancy {
  require vacancy.ads.any(ad => @covers(ad))

  var part = Vacancy { ads: vacancy.ads.filter(ad => @covers(ad)) }
  part.began_earlier = vacancy.began_earlier or vacancy.first_monday() < part.first_monday()
  part
}
