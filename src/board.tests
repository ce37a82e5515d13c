import ./samples { day, sample }

const period = Period { first: day(0), last: day(6) }

fn test_board() -> Board {
  Board { api: Service(60, () => web.Client { site: web.site("https://board.example") }) }
}

fn page(ids: [Str], total_pages: Int, total_ads: Int) -> web.SendResult {
  listings = ids.map(id => {
    `{"id":"ID","title":"Baker","advertiser":"Acme","location":{"state":"NSW","region":"Sydney"},`.replace(
      "ID",
      id,
    ) + `"posted":"2026-11-02","closes":"2026-11-08"}`
  })

  totals = json.object().put("total_pages", total_pages).put("total_ads", total_ads)
  web.reply(200, totals.raw_list("ads", listings).finish())
}

test "every page is read" {
  var http = web.FakeHttp { replies: [page(["a", "b"], 2, 3), page(["c"], 2, 3)] }
  with Http = edit http {
    expect test_board().list(period) == [sample("a"), sample("b"), sample("c")]
  }

  expect http.sent.map(call => call.url)
    == [1, 2].map(n => "https://board.example/ads?from=2026-11-02&to=2026-11-08&page={n}")
}

test "an empty list may have no pages" with Http = web.FakeHttp { replies: [page([], 0, 0)] } {
  expect test_board().list(period).is_empty()
}

test "a list with ads missing is refused" {
  second = each(page(["b"], 2, 3), page([], 9, 3))
  with Http = web.FakeHttp { replies: [page(["a", "b"], 2, 3), second] } {
    expect test_board().list(period) fails error.Error {
      reason: "its pages had only 2 of its 3 ads",
      ..,
    }
  }
}

// Withdrawing "a" moves "c" to the first page, and lowers the total to the number that was read.
test "a list is refused if an ad that's withdrawn meanwhile may have hidden another" {
  with Http = web.FakeHttp { replies: [page(["a", "b"], 2, 4), page(["d"], 2, 3)] } {
    expect test_board().list(period) fails error.Error {
      reason: "its pages had only 3 of its 4 ads",
      ..,
    }
  }
}

// Posting "g" then brings both the total and the number that was read back to six.
test "a list is refused though a later posting makes up for the ad that was hidden" {
  replies = [page(["a", "b"], 3, 6), page(["d", "e"], 3, 5), page(["f", "g"], 3, 6)]
  with Http = web.FakeHttp { replies } {
    expect test_board().list(period) fails error.Error {
      reason: "its pages had only 6 of its 7 ads",
      ..,
    }
  }
}

test "a list that grows at its end is read to the new end" {
  replies = [page(["a", "b"], 2, 3), page(["c", "d"], 3, 5), page(["e"], 3, 5)]
  with Http = web.FakeHttp { replies } { expect test_board().list(period).size == 5 }
}

// The number picks a place in the list.
type Change = nothing | posting(u8) | withdrawal(u8)

fn expect_no_ad_is_missed(size: Size, changes: [Change]) {
  var ids = List.filled_by(size, at => "old{at}")
  var always_up = copy ids, replies = List<web.SendResult>()
  loop {
    start = min(2 * replies.size, ids.size)
    shown = ids[start..].first_items(2).map(id => id[..])
    replies.push(page(shown, ids.size.ceil_div(2), ids.size))
    if start + 2 >= ids.size { break }

    match changes.get(replies.size - 1) else Change.nothing {
      :nothing => {}
      :posting(at) => ids.insert(at % (ids.size + 1), "new{replies.size}")
      :withdrawal(at) => _ = ids.remove(at % ids.size)
    }

    always_up.retain(id => ids.has(id))
  }

  with Http = web.FakeHttp { replies } {
    listed = test_board().list(period) catch _ { return }
    expect always_up.all(id => listed.has(sample(id)))
  }
}

test "whichever ads are posted or withdrawn after two pages, no other is missed unnoticed" {
  var changes: List<Change> = [:nothing]
  for at in 0..=8 { changes.extend([:posting(u8(at)), :withdrawal(u8(at))]) }
  expect_no_ad_is_missed(each(5..=7), [each(changes), each(changes)])
}

test "nor is one missed if the list changes after every page" (size: u8, changes: List<Change>) {
  expect_no_ad_is_missed(size % 16, changes)
}

test "a withdrawn ad has no description" {
  with Http = web.FakeHttp { replies: [web.reply(each(404, 410))] } {
    expect test_board().description("a") is none
  }
}

test "nor has one whose id is too long for the board" {
  with Http = web.FakeHttp { replies: [web.reply(414)] } {
    expect test_board().description("a".repeat(9000)) is none
  }
}

test "a detail request is tried again after an error that may pass, and fails after any other" {
  replies = [
    web.reply(429),
    web.reply(500),
    web.reply(200, `{"description":"Bake"}`),
    web.reply(403),
  ]
  with Http = web.FakeHttp { replies } {
    expect test_board().description("a") == "Bake"
    expect test_board().description("a") fails error.Error { code: "403", .. }
  }
}

fn only_ad(listing: Str) -> Ad {
  body = json.object().put("total_pages", 1).put("total_ads", 1).raw_list("ads", [listing]).finish()
  with Http = web.FakeHttp { replies: [web.reply(200, body)] } { test_board().list(period)[0] }
}

const full_listing = `{"id":"a","title":"Baker","advertiser":"Acme","teaser":"Early starts",`
  + `"location":{"state":"NSW","region":"Sydney","suburb":"Bondi"},`
  + `"salary":{"min":70000,"max":80000,"per":"year"},"posted":"2026-11-02","closes":null}`

test "an ad's optional fields are read" {
  expect only_ad(full_listing) == Ad {
    ..sample("a"),
    closes: none,
    teaser: "Early starts",
    place: Place { state: "NSW", region: "Sydney", suburb: "Bondi" },
    pay: ads.Pay { low: 7_000_000, high: 8_000_000 },
  }
}

test "pay may have fractions of a cent" {
  listing = full_listing.replace(`70000,"max":80000,"per":"year"`, `31.2375,"per":"hour"`)
  expect only_ad(listing).pay == ads.Pay { low: 6_172_530, high: 6_172_530 }
}

test "an ad that closes before it's posted closes on the day it's posted" {
  (stated, has_odd_closing) = each((`"2026-11-01"`, true), (`"2026-11-02"`, false))
  expect only_ad(full_listing.replace("null", stated))
    == Ad { ..only_ad(full_listing), closes: day(0), has_odd_closing }
}
