// The partner's board, where each page gives a cursor for the next. README.md describes its API.
import error
import json { Json }
import time
import web
import ./ads { Ad, Key, Place }
import ./salary
import ./service { Rate, Service }
import ./weeks { Period }

pub type Partner { api: Service }

pub fn Partner.from_env(rate: Rate) -> Partner {
  Partner { api: Service(rate, () => web.from_env(url: "PARTNER_URL", bearer: "PARTNER_TOKEN")) }
}

data Page is Json { listings: List<Listing>, next_cursor: Text? }

data Listing is Json {
  reference: Text,
  headline: Text,
  company: Text,
  summary: Text?,
  state: Text,
  area: Text,
  suburb: Text?,
  pay: json.RawJson?,
  listed: time.Date,
  expires: time.Date?,
}

fn Listing.ad(self) -> Ad {
  (pay, has_odd_pay) = salary.read(@pay)
  (closes, odd_closing) = ads.read_closing(@listed, @expires)
  Ad {
    key: Key { source: :partner, id: @reference },
    posted: @listed,
    closes,
    advertiser: @company,
    title: @headline,
    teaser: @summary else "",
    place: Place { state: @state, region: @area, suburb: @suburb },
    pay,
    has_odd_pay,
    odd_closing,
  }
}

data Detail is Json { body: Text }

// Returns the ads that were up on any day of the period. An ad may be there more than once.
pub fn Partner.list(self, period: Period) -> List<Ad> {
  claim if succeeds { web.Client.get_json never failed }

  first_page: Url = "/listings?since={period.first}&until={period.last}"
  var listed = List<Ad>(), path = first_page, cursors = Set<Text>()
  loop {
    page = @api.pages.get_json<Page>(path)
    listed.append(page.listings.map(listing => listing.ad()))

    cursor = page.next_cursor else return listed
    if cursors.has(cursor) { fail error.new(502, "its pages go round in a circle") }

    cursors.add(cursor)
    path = first_page.add_query_param("cursor", cursor)
  }
}

pub fn Partner.description(self, reference: Str) -> Text? {
  @api.detail<Detail>("/listings/{reference}")?.body
}
