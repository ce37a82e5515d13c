// Fakes of the board and the partner, for tests that run the whole command.
import json
import random
import server/scenarios { FakeResponse, PeerRequest, Peers }
import ../ads { Ad, Key }
import ../samples { about_the_agency, about_us, baking, driving, icing, sample }

pub fn on_partner(ad: Ad) -> Ad { Ad { ..ad, key: Key { source: :partner, id: ad.key.id } } }

// Each ad and its description.
fn market() -> List<(Ad, Text)> {
  [
    (sample("van1", "Driver", posted: -36), "{about_us}\n{driving}"),
    (sample("van2", "Delivery Driver"), "{about_us}\n{driving}"),
    (sample("bread1"), "{about_us}\n{baking}"),
    (sample("bread2", posted: 14), "{about_us}\n{baking.replace("four", "five")}"),
    (sample("cakes", posted: 7), "{about_us}\n{icing}"),
    (sample("clerk", "Clerk", "Ledger & Co", posted: 7), "File the invoices."),
    (on_partner(sample("bread3", "Artisan Baker", "Hunt", 2)), "{baking}\n{about_the_agency}"),
    (on_partner(sample("nurse", "Nurse", "Hunt", 14)), "Run the clinic.\n{about_the_agency}"),
    (on_partner(sample("vet", "Vet", "Paws", 14)), "Treat the animals."),
  ]
}

const page_size = 2

// Some JSON that a service gives for one of an ad's fields, in place of what's usual.
pub data Override { id: Text, field: Text, value: Text }

// `seed` decides the order of the ads on the pages, and `reads` has each detail request. The first
// `refusals` requests for each ad get a 503, and all that come after `breaks_after` get a 500.
// Those that come after `stalls_after` get no answer in time.
pub shared type Services {
  pub ads: List<(Ad, Text)> = market(),
  pub overrides: List<Override> = [],
  pub withdrawn: List<Text> = [],  // the ads that are listed, but whose details give 404
  pub unlisted_after: Map<Text, Text> = Map(),  // the too early closing dates that the lists go by
  pub seed: u32 = 0,
  pub refusals: Int = 0,
  pub breaks_after: Int? = none,
  pub stalls_after: Int? = none,
  pub reads: List<PeerRequest> = [],
}

// Has the lists go by the ad's closing date, even if that's before it's posted.
pub fn Services.state_closing(edit self, ad: Ad, day: Int) {
  field = if ad.key.source == :board { "closes" } else { "expires" }
  @overrides.push(Override { id: ad.key.id, field, value: json.encode(samples.day(day)) })
  @unlisted_after[ad.key.id] = "{samples.day(day)}"
}

pub fn Services.ids_asked_for(self) -> List<Text> { @reads.map(read => read.route[2]) }

// True if neither service got more than this many detail requests in any minute.
pub fn Services.kept_to_rate(self, rate: Int) -> Bool {
  for _, reads in @reads.group_by(read => read.peer) {
    for at in rate..reads.size {
      if reads[at].at - reads[at - rate].at < 1m { return false }
    }
  }

  true
}

pub Services is Peers {
  fn respond(edit self, request: PeerRequest) -> FakeResponse {
    if request.header("authorization") != "Bearer {request.peer}-placeholder" {
      return FakeResponse { status: 401 }
    }

    var own = @ads.filter(((ad, _)) => ad.key.source.name == request.peer)
    if (request.query.get("from") else request.query.get("since")) is some(first) {
      own.retain(((ad, _)) => not (@unlisted_after.get(ad.key.id) is some(last) and last < first))
    }

    var rng = random.new(@seed)
    rng.shuffle(edit own)
    match request.route {
      ["GET", "ads"] => board_page(listed_between(own, request, "from", "to"), request, @overrides)
      ["GET", "listings"] =>
        partner_page(listed_between(own, request, "since", "until"), request, @overrides)
      ["GET", kind, id] => {
        @reads.push(request)
        if @reads.count(read => read.route[2] == id) <= @refusals {
          return FakeResponse { status: 503 }
        }

        if @breaks_after is some(count) and @reads.size > count {
          return FakeResponse { status: 500 }
        }

        if @stalls_after is some(count) and @reads.size > count {
          return FakeResponse { delay_ms: 1h.ms() }
        }

        if @withdrawn.has(id) { return FakeResponse { status: 404 } }

        (_, text) = own.first_where(((ad, _)) => ad.key.id == id) else panic("it was listed")
        field = if kind == "ads" { "description" } else { "body" }
        FakeResponse { body: json.object().put(field, text).finish() }
      }
      else => FakeResponse { status: 404 }
    }
  }
}

fn listed_between(all: [(Ad, Text)], request: PeerRequest, first: Str, last: Str) -> List<Ad> {
  all.map(((ad, _)) => ad).filter(ad => {
    "{ad.posted}" <= request.query[last]
      and not (ad.closes is some(day) and "{day}" < request.query[first])
  })
}

fn overridden(listing: Str, id: Str, overrides: [Override]) -> Text {
  var fields = json.decode<Map<Text, json.RawJson>>(listing) catch _ { panic("it's an object") }
  for override in overrides.filter(each => each.id == id) {
    fields[override.field] = json.RawJson.read_json(override.value) else panic("it's JSON")
  }

  json.encode(fields)
}

fn board_page(listed: [Ad], request: PeerRequest, overrides: [Override]) -> FakeResponse {
  number = request.query["page"].to_int() else panic("pages are numbered")
  items = listed[(number - 1) * page_size..].first_items(page_size).map(ad => {
    listing = json.object()
      .put("id", ad.key.id)
      .put("title", ad.title)
      .put("advertiser", ad.advertiser)
      .put("teaser", ad.teaser)
      .raw("location", json.object().put("state", "NSW").put("region", ad.place.region).finish())
      .put("posted", ad.posted)
      .put("closes", ad.closes)
      .finish()
    overridden(listing, ad.key.id, overrides)
  })

  totals =
    json.object().put("total_pages", listed.size.ceil_div(page_size)).put("total_ads", listed.size)
  FakeResponse { body: totals.raw_list("ads", items).finish() }
}

fn partner_page(listed: [Ad], request: PeerRequest, overrides: [Override]) -> FakeResponse {
  start = (request.query.get("cursor") else "0").to_int() else panic("a cursor is a position")
  items = listed[start..].first_items(page_size).map(ad => {
    listing = json.object()
      .put("reference", ad.key.id)
      .put("headline", ad.title)
      .put("company", ad.advertiser)
      .put("state", "NSW")
      .put("area", "Sydney")
      .put("listed", ad.posted)
      .put("expires", ad.closes)
      .finish()
    overridden(listing, ad.key.id, overrides)
  })

  next: Text? = if start + page_size < listed.size { "{start + page_size}" } else { none }
  FakeResponse { body: json.object().raw_list("listings", items).put("next_cursor", next).finish() }
}
