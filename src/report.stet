// Writes the weekly counts, and the ads under each vacancy.
import unicode
import ./ads { Ad, Place }
import ./weeks { Counts, Period, Status, Vacancy }

pub type Report {
  pub readonly period: Period,
  pub readonly weekly: List<Counts>,
  pub readonly vacancies: List<Vacancy>,
  pub readonly unread: Int,     // the likely duplicates whose descriptions weren't read
  pub readonly unchecked: Int,  // the ads that share a vacancy, though their stock wasn't checked
}

pub fn Report.new(period: Period, vacancies: [Vacancy], unread: Int, unchecked: Int) -> Report {
  claim result.period == period and result.unread == unread and result.unchecked == unchecked
  claim weeks.has_each_week(result.weekly, period)
  claim every week in result.weekly { week.are_of(vacancies) }

  // Only the order changes, of the vacancies and of the ads in each.
  claim is_permutation(result.vacancies, vacancies.map(vacancy => in_date_order(vacancy)))

  var by_date = vacancies.map(vacancy => in_date_order(vacancy))
  spec unsorted = by_date
  by_date.sort_by(vacancy => vacancy.first_ad().posted)
  weekly = weeks.count_weekly(by_date, period)
  prove every week in weekly { week.are_of(vacancies) } by {
    prove week.are_of(unsorted)
    prove every at, vacancy in vacancies {
      unsorted[at].status(week.period) == vacancy.status(week.period)
    }
  }

  Report { period, weekly, vacancies: by_date, unread, unchecked }
}

fn in_date_order(vacancy: Vacancy) -> Vacancy {
  claim is_permutation(result.ads, vacancy.ads)
  claim every period: Period { result.status(period) == vacancy.status(period) }

  Vacancy { ..vacancy, ads: vacancy.ads.sorted_by(ad => ad.posted) }
}

// Says why the counts can't be fully trusted, if they can't.
pub fn Report.warnings(self) -> List<Text> {
  claim result.size == Int(@unread != 0) + Int(@unchecked != 0)
  claim if @unread != 0 { result.first() == unread_warning(@unread) }
  claim if @unchecked != 0 { result.last() == unchecked_warning(@unchecked) }

  var warnings = List<Text>()
  if @unread != 0 { warnings.push(unread_warning(@unread)) }
  if @unchecked != 0 { warnings.push(unchecked_warning(@unchecked)) }
  warnings
}

fn unread_warning(count: Int) -> Text {
  unread = count.with_noun("likely duplicate", "likely duplicates")
  "Some vacancies may be counted twice: the wording of {unread} wasn't read."
}

fn unchecked_warning(count: Int) -> Text {
  unchecked = count.with_noun("ad", "ads")
  "Some vacancies may have been merged: the stock of {unchecked} couldn't be checked."
}

pub fn Report.text(self) -> Text {
  var text = weekly_table(@weekly)
  warnings = @warnings()
  if not warnings.is_empty() { text.add("\n{warnings.join("\n")}\n") }

  for at, vacancy in @vacancies {
    text.add("\nVacancy {at + 1}: {describe(vacancy.status(@period))}\n")
    text.add(unicode.format_table(vacancy.ads.map(ad => row(ad)), []))
  }

  text
}

fn weekly_table(weekly: [Counts]) -> Text {
  var rows: List<List<Text>> = [["Week of", "New", "Continuing", "Ads"]]
  for week in weekly {
    rows.push(["{week.period.first}", "{week.new}", "{week.continuing}", "{week.ads}"])
  }

  unicode.format_table(rows, [:left, :right, :right, :right])
}

table describe(status: Status) -> Str {
  :new        => "new"
  :continuing => "continuing"
  :unlisted   => "not listed in these weeks"
}

// The empty first cell indents the row.
fn row(ad: Ad) -> List<Text> {
  dates = if ad.closes is some(closes) { "{ad.posted} to {closes}" } else { "{ad.posted} onward" }
  name = "{ad.key.source.name}/{ad.key.id}"
  var cells: List<Text> = ["", name, dates, ad.advertiser, ad.title, place_name(ad.place)]
  if ad.is_delisted { cells.push("delisted") }
  cells
}

fn place_name(place: Place) -> Text {
  region = "{place.region} {place.state}"
  if place.suburb is some(suburb) and not suburb.is_blank() { "{suburb}, {region}" } else { region }
}
