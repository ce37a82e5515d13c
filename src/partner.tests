import ./ads { Pay }
import ./samples { day }

const period = Period { first: day(0), last: day(6) }

fn test_partner() -> Partner {
  Partner { api: Service(60, () => web.Client { site: web.site("https://partner.example") }) }
}

const listing = `{"reference":"p1","headline":"Baker","company":"Hunt","summary":"Early starts",`
  + `"state":"NSW","area":"Sydney","suburb":"Bondi","pay":{"min":1000,"per":"week"},`
  + `"listed":"2026-11-03","expires":null}`

fn page(listings: [Text], next_cursor: Text?) -> web.SendResult {
  web.reply(
    200,
    json.object().raw_list("listings", listings).put("next_cursor", next_cursor).finish(),
  )
}

test "cursors are followed to the end, even past an empty page" {
  var http = web.FakeHttp { replies: [page([], "a&b"), page([listing], none)] }
  expected = Ad {
    key: Key { source: :partner, id: "p1" },
    posted: day(1),
    closes: none,
    advertiser: "Hunt",
    title: "Baker",
    teaser: "Early starts",
    place: Place { state: "NSW", region: "Sydney", suburb: "Bondi" },
    pay: Pay { low: 5_200_000, high: 5_200_000 },
  }

  with Http = edit http { expect test_partner().list(period) == [expected] }

  expect http.sent[1].url
    == "https://partner.example/listings?since=2026-11-02&until=2026-11-08&cursor=a%26b"
}

test "a cursor that comes back is refused" {
  with Http = web.FakeHttp { replies: [page([], "a"), page([], "b"), page([], "a")] } {
    expect test_partner().list(period) fails error.Error {
      reason: "its pages go round in a circle",
      ..,
    }
  }
}

test "an ad that expires before it's listed expires on the day it's listed" {
  with Http = web.FakeHttp { replies: [page([listing.replace("null", `"2026-11-02"`)], none)] } {
    expect test_partner().list(period).map(ad => (ad.closes, ad.odd_closing)) == [(day(1), day(0))]
  }
}
