// What the command does with odd ads, and with a list that changes while it's being read.
import json
import server/scenarios { FakeResponse, PeerRequest, Peers, run_command }
import ../ads { Ad }
import ../busy { BusyBoard, Change }
import ../main { with_services }
import ../samples { sample }
import ./fake_services { Override, Services, on_partner }
import ./postings { cooks_ad, nurses_ads }
import ./runs { Outcome, PrintedAd, early_closing, november, run_tool }

with scenarios
with Peers = Services {}

// ## Odd ads

const odd_pay = "its pay isn't any known range of dollars, and is taken as none"

test "odd pay, a null teaser and a closing date that's too early don't stop a run" {
  ads = nurses_ads() + [(sample("x", "Cook", "Banksia Care", 7), cooks_ad().1)]
  overrides = [
    Override { id: "a", field: "salary", value: `{"min":90000,"per":"year"}` },
    Override { id: "b", field: "salary", value: `{"min":70000,"max":0,"per":"year"}` },
    Override { id: "b", field: "teaser", value: "null" },
    Override { id: "x", field: "closes", value: `"2026-11-02"` },
  ]
  with Peers = Services { ads, overrides } {
    with_services(() => {
      outcome = run_tool()
      report = outcome.report()
      expect report.groups() == "ab x"
      expect report.vacancies[1].ads
        == [PrintedAd { id: "x", closes: "2026-11-09", delisted: false }]
      expect report.weeks.map(week => (week.new, week.continuing, week.ads))
        == [(1, 0, 1), (1, 1, 2), (0, 0, 0), (0, 1, 1)]
      expect outcome.warnings()
        == ["vacancies: board/b: {odd_pay}", "vacancies: board/x: {early_closing}"]
    })
  }
}

test "an ad whose id can't be asked for is counted, and treated as withdrawn" {
  with Peers = Services { ads: nurses_ads("..") + [cooks_ad()] } {
    with_services(() => {
      report = run_tool().report()
      expect report.groups() == ".. a x" and report.unread_likely_duplicates == 1
    })
  }
}

table Fields | teaser: Str | pay: Str | closes: Str | title: Str | posted: Str {
  board      | "teaser"    | "salary" | "closes"    | "title"    | "posted"
  partner    | "summary"   | "pay"    | "expires"   | "headline" | "listed"
}

// The nurse's two ads and the cook's, with the second on this service.
fn ads_on(service: Fields, second_id: Str = "b") -> List<(Ad, Text)> {
  var ads = nurses_ads(second_id) + [cooks_ad()]
  if service == :partner { ads[1].0 = on_partner(ads[1].0) }
  ads
}

// The field is left out if `value` is empty.
table Amount | value: Str      | dollars: Int? {
  missing    | ""              | none
  null       | "null"          | none
  zero       | "0"             | 0
  number     | "70000"         | 70_000
  quoted     | `"80000.00"`    | 80_000
  negative   | "-1"            | none
  huge       | "1e999"         | none
  words      | `"competitive"` | none
  listed     | "[70000]"       | none
}

table Per   | value: Str {
  missing   | ""
  year      | `"year"`
  fortnight | `"fortnight"`
  numbered  | "12"
}

type WrittenPay = range(Amount, Amount, Per) | other(json.Sample)

fn WrittenPay.written(self) -> Text {
  match self {
    :other(sample) => json.encode(sample.tree())
    :range(low, high, per) => {
      fields = [("min", low.value), ("max", high.value), ("per", per.value)]
      given = fields.filter(((_, value)) => value != "")
      "\{{given.map(((name, value)) => "{json.quote(name)}:{value}").join(",")}}"
    }
  }
}

fn WrittenPay.is_odd(self) -> Bool {
  :range(low, high, per) = self else return @written() != "null"
  top = if high is :missing | :null { low } else { high }
  not (per == :year and low.dollars is some(from) and top.dollars is some(to) and from <= to)
}

test "no pay, closing date or null stops a run, and each odd ad has one line" (
  pay: WrittenPay,
  days_up: i8,
  has_null_teaser: Bool,
) {
  service = each(Fields.all)
  closes = samples.day(21 + Int(days_up))
  overrides = [
    Override { id: "b", field: service.pay, value: pay.written() },
    Override { id: "b", field: service.closes, value: json.encode(closes) },
    Override { id: "b", field: service.teaser, value: if has_null_teaser { "null" } else { `""` } },
  ]

  var oddities = List<Text>()
  if pay.is_odd() { oddities.push(odd_pay) }
  if days_up < 0 { oddities.push(early_closing) }

  with Peers = Services { ads: ads_on(service), overrides } {
    with_services(() => {
      outcome = run_tool()
      report = outcome.report()
      expect report.groups() == "ab x"
      expect report.vacancies[0].ads[1].closes == "{samples.day(21 + max(Int(days_up), 0))}"
      expect outcome.warnings().join("\n")
        == if oddities.is_empty() {
          ""
        } else {
          "vacancies: {service.name}/b: {oddities.join("; ")}"
        }
    })
  }
}

table IdPart | text: Str {
  letter     | "b"
  dot        | "."
  dots       | ".."
  slash      | "/"
  backslash  | `\`
  semicolon  | ";"
  encoded    | "%2e"
  nul        | "\u{0}"
  newline    | "\n"
}

type IdParts = List<IdPart> where it.size <= 4

test "no id stops a run, and an ad is unread just if it wasn't asked for" (parts: IdParts) {
  id = parts.map(part => part.text).join("")
  with Peers = Services { ads: ads_on(each(Fields.all), id) } {
    with_services(() => {
      report = run_tool().report()
      was_asked_for = Peers.reads.size == 3
      expect report.ids().has(id)
      expect (report.vacancies.size, report.unread_likely_duplicates)
        == if was_asked_for { (2, 0) } else { (3, 1) }
      expect was_asked_for or parts.is_empty() or parts.any(part => part != :letter)
    })
  }
}

test "anything else that's malformed in an ad stops the run" {
  service = each(Fields.all)
  (field, value) = each(
    (service.title, "null"),
    (service.teaser, "7"),
    (service.posted, "null"),
    (service.closes, `"soon"`),
    (service.closes, `"2026-02-30"`),
  )
  with Peers = Services { ads: ads_on(service), overrides: [Override { id: "b", field, value }] } {
    with_services(() => {
      run = run_command(november)
      expect run.exit_code == 3 and run.stdout == ""
    })
  }
}

// ## A busy board

// The partner has no ads.
shared type BusyServices { board: BusyBoard }

BusyServices is Peers {
  fn respond(edit self, request: PeerRequest) -> FakeResponse {
    if request.peer == "partner" { return FakeResponse { body: `{"listings":[]}` } }

    number = request.query["page"].to_int() else panic("pages are numbered")
    FakeResponse { body: @board.page(number) }
  }
}

test "a board that keeps changing gets a report, with every ad that stayed up" {
  set_time_limit(120s)
  kinds: List<List<Change>> = [[:withdrawal(0), :posting(0)], [:withdrawal(0)], [:posting(0)]]
  with Peers = BusyServices { board: BusyBoard(1000, 10, busy.after_every(7, each(kinds))) } {
    with_services(() => {
      outcome = Outcome { run: run_command("{november} --json"), asked: "" }
      reported = Set.of(outcome.report().ids())
      expect outcome.warnings().is_empty() and Peers.board.always_up.all(id => reported.has(id))
    })
  }
}

test "a board that's always an ad short gets no report, after at most five requests a page" {
  with Peers = BusyServices { board: BusyBoard { ..BusyBoard(30, 10), hidden: ["old29"] } } {
    with_services(() => {
      run = run_command(november)
      expect run.exit_code == 3 and run.stdout == "" and Peers.board.requests <= 15
    })
  }
}
