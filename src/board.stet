// The analysts' own job board, whose pages are numbered. README.md describes its API.
import json { Json }
import time
import web
import ./ads { Ad, Key, Place }
import ./paging { Paging }
import ./salary
import ./service { Rate, Service }
import ./weeks { Period }

pub type Board { api: Service }

pub fn Board.from_env(rate: Rate) -> Board {
  Board { api: Service(rate, () => web.from_env(url: "BOARD_URL", bearer: "BOARD_TOKEN")) }
}

data Page is Json { ads: List<Listing>, total_pages: Size, total_ads: Size }

data Listing is Json {
  id: Text,
  title: Text,
  advertiser: Text,
  teaser: Text?,
  location: Location,
  salary: json.RawJson?,
  posted: time.Date,
  closes: time.Date?,
}

data Location is Json { state: Text, region: Text, suburb: Text? }

fn Listing.ad(self) -> Ad {
  (pay, has_odd_pay) = salary.read(@salary)
  (closes, odd_closing) = ads.read_closing(@posted, @closes)
  Ad {
    key: Key { source: :board, id: @id },
    posted: @posted,
    closes,
    advertiser: @advertiser,
    title: @title,
    teaser: @teaser else "",
    place: Place { state: @location.state, region: @location.region, suburb: @location.suburb },
    pay,
    has_odd_pay,
    odd_closing,
  }
}

data Detail is Json { description: Text }

// Returns the ads that were up on any day of the period. An ad may be there more than once, and
// one that's posted or withdrawn meanwhile may be left out.
pub fn Board.list(self, period: Period) -> List<Ad> {
  claim if succeeds { web.Client.get_json never failed }

  var listed = List<Ad>(), progress = Paging()
  while progress.next_page is some(number) {
    page = @api.pages.get_json<Page>("/ads?from={period.first}&to={period.last}&page={number}")
    listed.append(page.ads.map(listing => listing.ad()))

    ids = page.ads.map(listing => listing.id)
    progress.add(paging.Page { ids, total_pages: page.total_pages, total_ads: page.total_ads })
  }

  listed
}

pub fn Board.description(self, id: Str) -> Text? { @api.detail<Detail>("/ads/{id}")?.description }
