import ./samples { about_the_agency, about_us, baking, driving, icing, sample }

// Each ad is an advertiser, a title and a description. They all have the same place and dates.
fn linked(ads: [(Str, Str, Str)], min_similarity: Threshold = 50) -> List<(Int, Int)> {
  all = ads.map(((advertiser, title, _)) => Summary.of(sample("a", title, advertiser)))
  var descriptions = Map<Size, Text>()
  for position, ad in ads { descriptions[position] = ad.2 }

  var read_ads = Corpus()
  _ = read_ads.add(all, descriptions)
  found = links(all, likely.pairs(all, 30), read_ads, min_similarity)
  found.map(pair => (Int(pair.first), Int(pair.second)))
}

test "a repost matches, though it's edited and retitled" {
  edited = baking.replace("four", "five")
  ads: [(Str, Str, Str)] = [
    ("Acme", "Baker", "{about_us}\n{baking}"),
    ("ACME Pty Ltd", "Sourdough Baker", "{edited}\n{about_us}"),
    ("Acme", "Driver", "{about_us}\n{driving}"),
  ]
  expect linked(ads) == [(0, 1)]
  expect linked(ads, 84) == [(0, 1)]
  expect linked(ads, 85).is_empty()
}

test "an agency's copy matches once the stock around it is removed" {
  ads: [(Str, Str, Str)] = [
    ("Acme", "Baker", "{about_us}\n{baking}"),
    ("Hunt", "Baker", "{baking}\n{about_the_agency}"),
    ("Hunt", "Driver", "{driving}\n{about_the_agency}"),
  ]
  expect linked(ads[..2], 100).is_empty()  // The third ad is what shows the agency's stock.
  expect linked(ads, 100) == [(0, 1)]
}

test "ads that are nothing but stock don't match" {
  ads: [(Str, Str, Str)] = [
    ("Acme", "Baker", about_us),
    ("Acme", "Baker", about_us),
    ("Acme", "Driver", "{about_us}\n{driving}"),
  ]
  expect linked(ads).is_empty()
}

test "an employer's stock doesn't match an agency's ad for another job that quotes it" {
  ads: [(Str, Str, Str)] = [
    ("Acme", "Baker", "{about_us}\n{baking}"),
    ("Hunt", "Baker", "{about_us}\n{icing}"),
    ("Acme", "Driver", "{about_us}\n{driving}"),
  ]
  expect linked(ads).is_empty()
}

test "stock that's only been seen under one title doesn't join different jobs" {
  ads: [(Str, Str, Str)] = [
    ("Acme", "Baker", "{about_us}\n{baking}"),
    ("Acme", "Baker", "{about_us}\n{icing}"),
  ]
  expect linked(ads, 1).is_empty()
}

test "nor does it join them through a third ad that has the same stock" {
  jobs: List<(Str, Str, Str)> = [
    ("Acme", "Baker", "{about_us}\n{baking}"),
    ("Acme", "Baker", "{about_us}\n{icing}"),
  ]
  expect linked(jobs + [("Hunt", "Baker", "{about_us}\n{baking}")]) == [(0, 2)]
  expect linked(jobs + [("Acme", "Baker", "{about_us}\n{baking}")]) == [(0, 2)]
  expect linked(jobs + [("Acme", "Baker", about_us)]).is_empty()
}

test "the most similar pair comes first" {
  ads: [(Str, Str, Str)] = [
    ("Acme", "Baker", baking.replace("four", "five")),
    ("Acme", "Baker", baking),
    ("Acme", "Baker", baking),
  ]
  expect linked(ads) == [(1, 2), (0, 1), (0, 2)]
}

test "ads that weren't read match nothing" {
  all = [Summary.of(sample("a")), Summary.of(sample("b"))]
  expect links(all, likely.pairs(all, 30), Corpus(), 1).is_empty()
}

test "a few words match only if they're most of both ads, and from one advertiser" {
  ads: [(Str, Str, Str)] = [
    ("Acme", "Baker", "Bake bread and rolls daily."),
    ("Acme", "Baker", "Bake bread and rolls daily."),
    ("Acme", "Baker", "Bake bread and rolls nightly."),
    ("Acme", "Baker", "Bake bread and rolls daily.\nSweep up.\nLock up."),
    ("Hunt", "Baker", "Bake bread and rolls daily."),
  ]
  expect linked(ads) == [(0, 1)]
}

test "a repost with brief duties matches though a short line is added" {
  duties = "Bake bread and rolls every single morning."
  expect linked([("Acme", "Baker", duties), ("Acme", "Baker", "{duties}\nFree parking.")])
    == [(0, 1)]
}

test "only the same advertiser, title and words make a plain repost" {
  agencys: List<(Str, Str, Str)> = [
    ("Hunt", "Decorator", "{baking}\n{icing}"),
    ("Hunt", "Driver", "{baking}\n{driving}"),
    ("Acme", "Baker", baking),
  ]
  expect linked(agencys + [("The Acme", "Urgent BAKER", baking)], 100) == [(2, 3)]

  other: (Str, Text, Text) = each(
    ("Apex", "Baker", baking),
    ("Acme", "Head Baker", baking),
    ("Acme", "Baker", baking.replace("four", "five")),
    ("Acme", "Baker", "{baking}\nFree parking."),
    ("Acme", "Baker", baking.lines().reversed().join("\n")),
  )
  expect linked(agencys + [(other.0, other.1, other.2)], 1).is_empty()
}

test "ads with nothing but notices aren't plain reposts" {
  (first, second) = each(("", ""), ("Ask for Mei.", "Quote reference 12."))
  expect linked([("Acme", "Baker", first), ("Acme", "Baker", second)], 1).is_empty()
}
