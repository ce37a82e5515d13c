// The analysts' own job board, whose pages are numbered. README.md describes its API.
import error
import json { Json }
import time
import web
import ./ads { Ad, Key, Place }
import ./salary
import ./service { Rate, Service }
import ./weeks { Period }

pub type Board { api: Service }

pub fn Board.from_env(rate: Rate) -> Board {
  Board { api: Service(rate, () => web.from_env(url: "BOARD_URL", bearer: "BOARD_TOKEN")) }
}

data Page is Json { ads: List<Listing>, total_pages: Size, total_ads: Size }

data Listing is Json {
  id: Text,
  title: Text,
  advertiser: Text,
  teaser: Text?,
  location: Location,
  salary: json.RawJson?,
  posted: time.Date,
  closes: time.Date?,
}

data Location is Json { state: Text, region: Text, suburb: Text? }

fn Listing.ad(self) -> Ad {
  (pay, has_odd_pay) = salary.read(@salary)
  closes = ads.closing_day(@posted, @closes)
  Ad {
    key: Key { source: :board, id: @id },
    posted: @posted,
    closes,
    advertiser: @advertiser,
    title: @title,
    teaser: @teaser else "",
    place: Place { state: @location.state, region: @location.region, suburb: @location.suburb },
    pay,
    has_odd_pay,
    has_odd_closing: closes != @closes,
  }
}

data Detail is Json { description: Text }

// Returns the ads that were up on any day of the period. An ad may be there more than once.
pub fn Board.list(self, period: Period) -> List<Ad> {
  claim if succeeds { web.Client.get_json never failed }

  var listed = List<Ad>(), ids = Set<Text>(), number = 1
  var last_total = 0, ever_listed = 0
  loop {
    page = @api.pages.get_json<Page>("/ads?from={period.first}&to={period.last}&page={number}")
    for listing in page.ads {
      ids.add(listing.id)
      listed.push(listing.ad())
    }

    // Withdrawing an ad moves a later one to a page that may have been read. So every ad that was
    // ever in the list has to be seen: those of the first total, and of each rise in it.
    ever_listed = ever_listed.checked_add(max(page.total_ads - last_total, 0))
      else fail error.new(502, "its totals are too large")
    last_total = page.total_ads
    if number >= page.total_pages or page.ads.is_empty() {
      if ids.size >= ever_listed { return listed }
      fail error.new(502, "its pages had only {ids.size} of its {ever_listed} ads")
    }

    number += 1
  }
}

pub fn Board.description(self, id: Str) -> Text? { @api.detail<Detail>("/ads/{id}")?.description }
