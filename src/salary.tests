fn yearly(text: Str) -> Pay? {
  (pay, is_odd) = read(json.decode<json.RawJson>(text))
  expect not is_odd
  pay
}

test yearly {
  `{"min":70000,"max":80000,"per":"year"}`  => Pay { low: 7_000_000, high: 8_000_000 }
  `{"min":35.50,"per":"hour"}`              => Pay { low: 7_014_800, high: 7_014_800 }
  `{"min":"35.50","max":35.5,"per":"hour"}` => Pay { low: 7_014_800, high: 7_014_800 }
  `{"min":0,"max":500,"per":"day"}`         => Pay { low: 0, high: 13_000_000 }
  `{"min":0,"per":"year"}`                  => none
}

test "pay that makes no sense is odd, and counts as none" {
  bad = each(
    `{"min":2,"max":1,"per":"year"}`,
    `{"min":-1,"per":"year"}`,
    `{"min":1e15,"per":"hour"}`,
    `{"min":1,"per":"loaf"}`,
    `{"min":"NaN","per":"year"}`,
    `{"min":1,"max":"lots","per":"year"}`,
  )
  expect read(json.RawJson.read_json(bad)) == (none, true)
}

test "pay that's missing, null or 0 isn't odd" {
  field =
    each(none, json.RawJson.read_json("null"), json.RawJson.read_json(`{"min":0,"per":"day"}`))
  expect read(field) == (none, false)
}

type Dollars = Decimal(2) where 0 <= it <= 100_000_000_000

data Written is Json { min: Dollars, max: Dollars?, per: Unit } where min <= (max else min)

test "any salary can be made yearly" (salary: Written) {
  expect (yearly(json.encode(salary)) is none) == ((salary.max else salary.min) == 0)
}

test "any number of dollars is read, to within a cent a year" (dollars: u16, fraction: u32) {
  unit = each(Unit.all)
  pay = yearly(
    `{"min":N,"per":"UNIT"}`
      .replace("N,", "{Int(dollars) + 1}.{fraction.zero_pad(10)},")
      .replace("UNIT", unit.name)
  )
  ten_billionths = (i128(dollars) + 1) * 10_000_000_000 + fraction
  cents = ten_billionths * unit.in_a_year / 100_000_000
  expect pay is some(found) and cents <= found.low <= cents + 1 and found.high == found.low
}
