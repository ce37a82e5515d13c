// Writes a report as JSON, for analysts' own programs.
import json { Json }
import time
import ./ads { Ad }
import ./report { Report }

data Document is Json {
  weeks: List<Week>,
  unread_likely_duplicates: Int,
  ads_with_unchecked_stock: Int,
  vacancies: List<Group>,
}

data Week is Json { week_of: time.Date, new: Int, continuing: Int, ads: Int }
data Group is Json { status: Text, ads: List<Member> }

data Member is Json {
  source: Text,
  id: Text,
  advertiser: Text,
  title: Text,
  state: Text,
  region: Text,
  suburb: Text?,
  posted: time.Date,
  closes: time.Date?,
  delisted: Bool,
}

pub fn text(report: Report) -> Text {
  weeks = report.weekly.map(week => {
    Week { week_of: week.period.first, new: week.new, continuing: week.continuing, ads: week.ads }
  })

  vacancies = report.vacancies.map(vacancy => {
    Group { status: vacancy.status(report.period).name, ads: vacancy.ads.map(ad => member(ad)) }
  })

  document = Document {
    weeks,
    unread_likely_duplicates: report.unread,
    ads_with_unchecked_stock: report.unchecked,
    vacancies,
  }

  json.encode(document) + "\n"
}

fn member(ad: Ad) -> Member {
  Member {
    source: ad.key.source.name,
    id: ad.key.id,
    advertiser: ad.advertiser,
    title: ad.title,
    state: ad.place.state,
    region: ad.place.region,
    suburb: ad.place.suburb,
    posted: ad.posted,
    closes: ad.closes,
    delisted: ad.is_delisted,
  }
}
