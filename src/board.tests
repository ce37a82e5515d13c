import error
import ./busy { BusyBoard, Change }
import ./samples { day, sample }

const period = Period { first: day(0), last: day(6) }

fn test_board() -> Board {
  Board { api: Service(60, () => web.Client { site: web.site("https://board.example") }) }
}

fn page(ids: [Str], total_pages: Int, total_ads: Int) -> web.SendResult {
  listings = ids.map(id => {
    `{"id":"ID","title":"Baker","advertiser":"Acme","location":{"state":"NSW","region":"Sydney"},`.replace(
      "ID",
      id,
    ) + `"posted":"2026-11-02","closes":"2026-11-08"}`
  })

  totals = json.object().put("total_pages", total_pages).put("total_ads", total_ads)
  web.reply(200, totals.raw_list("ads", listings).finish())
}

test "every page is read" {
  var http = web.FakeHttp { replies: [page(["a", "b"], 2, 3), page(["c"], 2, 3)] }
  with Http = edit http {
    expect test_board().list(period) == [sample("a"), sample("b"), sample("c")]
  }

  expect http.sent.map(call => call.url)
    == [1, 2].map(n => "https://board.example/ads?from=2026-11-02&to=2026-11-08&page={n}")
}

test "an empty list may have no pages" with Http = web.FakeHttp { replies: [page([], 0, 0)] } {
  expect test_board().list(period).is_empty()
}

// The ids that are read, in one word. Each of the replies has to be asked for.
fn ids_read(replies: [web.SendResult]) -> Text {
  var http = web.FakeHttp { replies: copy replies }
  listed = with Http = edit http { test_board().list(period) }
  expect http.sent.size == replies.size
  ads.distinct(listed).map(ad => ad.key.id).join("")
}

test "a list with ads missing is refused" {
  pass = [page(["a", "b"], 2, 3), each(page(["b"], 2, 3), page([], 9, 3))]
  expect ids_read(pass[..] + pass) fails error.Error {
    reason: "its pages had only 2 of its 3 ads",
    ..,
  }
}

test "a page that's short only once is made up for" {
  (first, last) = (page(["a", "b"], 2, 4), page(["c", "d"], 2, 4))
  expect ids_read([first, page(["d"], 2, 4), first, last]) == "abcd"
}

test "a list that's whole is read once, though its pages are uneven or a total is wrong" {
  replies: List<List<web.SendResult>> = [
    [page(["a"], 2, 3), page(["b", "c"], 2, 3)],
    [page(["a", "b"], 2, 1), page(["c"], 2, 1)],
    [page(["a", "b"], 9, 3), page(["c"], 9, 3), page([], 9, 3)],
  ]
  expect ids_read(each(replies)) == "abc"
}

// Withdrawing "a" moves "c" to the first page, and lowers the total to the number that was read.
test "an ad that a withdrawal has moved to an earlier page is found there" {
  expect ids_read([page(["a", "b"], 2, 4), page(["d"], 2, 3), page(["b", "c"], 2, 3)]) == "abcd"
}

// Posting "g" then brings the total back to six.
test "so it is though a later posting makes up the total" {
  replies = [
    page(["a", "b"], 3, 6),
    page(["d", "e"], 3, 5),
    page(["b", "c"], 3, 6),
    page(["d", "e"], 3, 6),
    page(["f", "g"], 3, 6),
  ]
  expect ids_read(replies) == "abcdefg"
}

// Posting "n" as "d" is withdrawn leaves the total as it was, but puts "b" on both pages.
test "a list is read again if it has too few ads though its total never changed" {
  (first, last) = (page(["n", "a"], 2, 4), page(["b", "c"], 2, 4))
  expect ids_read([page(["a", "b"], 2, 4), last, first, last]) == "abcn"
}

test "a list that grows at its end is read to the new end" {
  replies = [page(["a", "b"], 2, 3), page(["c", "d"], 3, 5), page(["e"], 3, 5)]
  with Http = web.FakeHttp { replies } { expect test_board().list(period).size == 5 }
}

type BusyHttp { board: BusyBoard }

BusyHttp is Http {
  forward send_listed, send_public, count_try, new_call, read, write, finish, close
  forward socket_headers, accept_socket, run_socket, receive, send_message, unsent_bytes
  forward wait_until_sent, close_socket, wait_to_retry

  fn send(edit self, url: Url, _via: web.Route, _request: web.Request) -> Http.send {
    number = (url.cut_last('=').1 else "").to_int() else panic("the page's number comes last")
    :ok(web.reply(200, @board.page(number)))
  }
}

// Reads the board, and checks what has to hold whether or not that succeeds. Returns the number of
// requests, or none if the list was refused.
fn requests_to_read(board: BusyBoard) -> Int? {
  with Http = web.FakeHttp {} {
    with Http = BusyHttp { board } {
      listed = some(test_board().list(period)) catch _ { none }
      expect Http.board.requests <= max(5 * Http.board.most_pages, 1)

      ids = Set.of((try listed).map(ad => ad.key.id))
      expect Http.board.always_up.all(id => ids.has(id))
      Http.board.requests
    }
  }
}

type PageSize = Size where 1 <= it <= 5

// What happens between two requests. A withdrawal never hides behind a posting.
type Burst = nothing | postings(Places) | withdrawals(Places)
type Places = List<u8> where it.size <= 12

fn Burst.changes(self) -> List<Change> {
  match self {
    :nothing => []
    :postings(places) => places.map(at => Change.posting(at))
    :withdrawals(places) => places.map(at => Change.withdrawal(at))
  }
}

test "a list that doesn't change takes one request for each page" {
  (size, page_size) = (each(0..=12), each(1..=5))
  expect requests_to_read(BusyBoard(size, page_size)) == max(size.ceil_div(page_size), 1)
}

test "whichever ads are posted or withdrawn after two requests, all the others are read" {
  var choices: List<List<Change>> = [[]]
  for at in 0..=8 { choices.extend([[:posting(u8(at))], [:withdrawal(u8(at))]]) }
  changes = [each(choices), each(choices)] + List.filled(20, List<Change>())
  expect requests_to_read(BusyBoard(each(5..=7), 2, changes)) is not none
}

test "so they are if any number are posted or withdrawn at once" (
  size: u8,
  page_size: PageSize,
  burst: Burst,
  delay: u8,
) {
  var changes = List.filled(200, List<Change>())
  changes[delay % 8] = burst.changes()
  expect requests_to_read(BusyBoard(size % 32, page_size, changes)) is not none
}

test "or if any change comes after every third request" (
  size: u8,
  page_size: PageSize,
  changes: List<Change>,
) {
  expect requests_to_read(BusyBoard(size % 32, page_size, busy.after_every(3, changes))) is not none
}

test "or if a few changes come in turn, even after every request" {
  choices: List<List<Change>> = [[], [:withdrawal(0)], [:posting(0)]]
  changes = List.filled_by(each(1..=4), _ => each(choices))
  expect requests_to_read(BusyBoard(60, 5, changes)) is not none
}

test "a list that grows faster than it's read is given up on" {
  expect requests_to_read(BusyBoard(4, 2, [List.filled(3, Change.posting(0))])) is none
}

test "however the list changes, no ad is missed unnoticed" (
  size: u8,
  page_size: PageSize,
  bursts: List<Burst>,
) {
  _ = requests_to_read(BusyBoard(size % 32, page_size, bursts.map(burst => burst.changes())))
}

test "nor is one that the pages always leave out" (
  size: u8,
  page_size: PageSize,
  changes: List<Change>,
  hidden: u8,
) {
  board = BusyBoard(size % 32 + 1, page_size, busy.after_every(each(1, 3), changes))
  _ = requests_to_read(BusyBoard { ..board, hidden: [board.ids[hidden % board.ids.size]] })
}

test "a withdrawn ad has no description" {
  with Http = web.FakeHttp { replies: [web.reply(each(404, 410))] } {
    expect test_board().description("a") is none
  }
}

test "nor has one whose id is too long for the board" {
  with Http = web.FakeHttp { replies: [web.reply(414)] } {
    expect test_board().description("a".repeat(9000)) is none
  }
}

test "a detail request is tried again after an error that may pass, and fails after any other" {
  replies = [
    web.reply(429),
    web.reply(500),
    web.reply(200, `{"description":"Bake"}`),
    web.reply(403),
  ]
  with Http = web.FakeHttp { replies } {
    expect test_board().description("a") == "Bake"
    expect test_board().description("a") fails error.Error { code: "403", .. }
  }
}

fn only_ad(listing: Str) -> Ad {
  body = json.object().put("total_pages", 1).put("total_ads", 1).raw_list("ads", [listing]).finish()
  with Http = web.FakeHttp { replies: [web.reply(200, body)] } { test_board().list(period)[0] }
}

const full_listing = `{"id":"a","title":"Baker","advertiser":"Acme","teaser":"Early starts",`
  + `"location":{"state":"NSW","region":"Sydney","suburb":"Bondi"},`
  + `"salary":{"min":70000,"max":80000,"per":"year"},"posted":"2026-11-02","closes":null}`

test "an ad's optional fields are read" {
  expect only_ad(full_listing) == Ad {
    ..sample("a"),
    closes: none,
    teaser: "Early starts",
    place: Place { state: "NSW", region: "Sydney", suburb: "Bondi" },
    pay: ads.Pay { low: 7_000_000, high: 8_000_000 },
  }
}

test "pay may have fractions of a cent" {
  listing = full_listing.replace(`70000,"max":80000,"per":"year"`, `31.2375,"per":"hour"`)
  expect only_ad(listing).pay == ads.Pay { low: 6_172_530, high: 6_172_530 }
}

test "an ad that closes before it's posted closes on the day it's posted" {
  (stated, odd_closing) = each((`"2026-11-01"`, some(day(-1))), (`"2026-11-02"`, none))
  expect only_ad(full_listing.replace("null", stated))
    == Ad { ..only_ad(full_listing), closes: day(0), odd_closing }
}
