import random
import ./ads { Ad }
import ./banksia
import ./occupation { Occupation }
import ./samples { about_us, baking, sample }

// Returns the ads that each round chose. Those that aren't in `descriptions` have been withdrawn.
fn real_rounds(survey: Survey, descriptions: Map<Key, Text>, limit: Size?) -> List<List<Key>> {
  var rounds = Rounds(survey, Known {}, limit, 40), found = List<List<Key>>()
  loop {
    keys = rounds.to_read()
    found.push(keys)
    if rounds.advance(descriptions.filter((key, _) => keys.has(key))) is not none { return found }
  }
}

// A plain model, which looks at the whole market afresh in each round. It's for markets where no
// joined ads quote a third advertiser.
fn plain_rounds(
  take survey: Survey,
  descriptions: Map<Key, Text>,
  limit: Size?,
) -> List<List<Key>> {
  var selection = Selection(survey.ads, Known {}, limit), found = List<List<Key>>()
  var next = budget.duplicates(survey, selection)
  loop {
    found.push(survey.keys_of(next))
    selection.add(next)
    selection.note_withdrawn(next.filter(ad => not descriptions.has(survey.ads[ad].key)))

    next = budget.replacements(survey, selection)
    if not next.is_empty() { continue }

    so_far = descriptions.filter((key, _) => found.any(round => round.has(key)))
    needed_before = survey.needed_pairs().size
    for vacancy in survey.occupation.vacancies_among(vacancies.found_in(survey, so_far, 40)) {
      survey.bring_back(positions_where(survey.ads, ad => vacancy.ads.has(ad)))
    }

    if survey.needed_pairs().size == needed_before { return found }
    next = budget.duplicates(survey, selection)
  }
}

test "looking only at what has changed chooses the same ads, in the same order" (
  seed: u32,
  limit: u8?,
) {
  var all = List<Ad>(), descriptions = Map<Key, Text>(), rng = random.new(seed)
  for at in 0..30 + rng.below(40) {
    titles: List<Text> = ["Casual RN", "RN", "RN", "RN", "RN", "RN", "Cook", "Job{at}"]
    title = titles[if at < 30 { rng.below(8) } else { 7 }]  // The rest can only be samples.
    var ad = sample("{at}", title, "Employer{rng.below(8)}", 7 * rng.below(8))
    ad.place.suburb = ["", "", "Bondi", "Manly"][rng.below(4)]
    stock = [banksia.about, about_us, ""][rng.below(3)]
    duties = [banksia.nurse, banksia.nurse, banksia.nurse, banksia.theatre][rng.below(4)]
    if rng.below(if at < 30 { 6 } else { 2 }) > 0 { descriptions[ad.key] = "{stock}\n{duties}" }
    all.push(ad)
  }

  survey = Survey.of(all, 1, Occupation.of("casual"))
  max_details = limit.map(most => Size(most % 30))
  expect real_rounds(survey, descriptions, max_details)
    == plain_rounds(survey, descriptions, max_details)
}

// Each ad is an id, a title, an advertiser, a week and a description, unless that's empty. Returns
// the ids that each round chose.
fn rounds_for_casual(market: [(Str, Str, Str, Int, Text)]) -> List<Text> {
  var all = List<Ad>(), descriptions = Map<Key, Text>()
  for (id, title, advertiser, week, text) in market {
    ad = sample(id, title, advertiser, 7 * week)
    if not text.is_empty() { descriptions[ad.key] = text }
    all.push(ad)
  }

  survey = Survey.of(all, 1, Occupation.of("casual"))
  found = real_rounds(survey, descriptions, none)
  expect found == plain_rounds(survey, descriptions, none)
  found.map(round => round.map(key => key.id).sorted().join(""))
}

test "stock that's found on the way back through one vacancy can lead back through another" {
  market: List<(Str, Str, Str, Int, Text)> = [
    ("a", "Casual RN", "Banksia", 2, banksia.nurse),
    ("b", "RN", "Banksia", 1, banksia.nurse),
    ("c", "RN", "Acme", 0, "{about_us}\n{banksia.nurse}"),
    ("d", "Baker", "Acme", 0, "{about_us}\n{baking}"),
    ("p", "Casual Cook", "Hunt", 2, "{about_us}\n{banksia.cook}"),
    ("q", "Cook", "Medistaff", 1, "{banksia.about}\n{banksia.cook}"),
    ("r", "Cook", "Medistaff", 0, banksia.cook),
  ]
  expect rounds_for_casual(market) == ["abpq", "cd", "r"]
}

test "an earlier original's withdrawn samples are replaced, though it has another advertiser" {
  market: List<(Str, Str, Str, Int, Text)> = [
    ("a", "Casual RN", "Hunt", 2, banksia.nurse),
    ("b", "RN", "Hunt", 1, banksia.nurse),
    ("c", "RN", "Acme", 0, banksia.nurse),
    ("d", "Baker", "Acme", 3, ""),
    ("e", "Cook", "Acme", 2, banksia.cook),
    ("f", "Driver", "Acme", 1, ""),
    ("g", "Porter", "Acme", 0, banksia.driver),
  ]
  expect rounds_for_casual(market) == ["ab", "cde", "f", "g"]
}
