import random
import ./banksia
import ./budget
import ./corpus { Corpus }
import ./known { Known }
import ./originals
import ./samples { about_us, baking, sample }
import ./selection { Selection }
import ./vacancies

// Makes the rounds that main does. The plain way looks at the whole market afresh in each, and the
// other only at what has changed. Returns the ads that each round chose.
fn rounds(
  take survey: Survey,
  texts: Map<Key, Text>,
  limit: Size?,
  is_plain: Bool,
) -> List<List<Key>> {
  var selection = Selection(survey.ads, Known {}, limit), read_ads = Corpus()
  var found = List<List<Key>>(), more = budget.duplicates(survey, selection), news = List<Size>()
  loop {
    news.extend(more)
    found.push(survey.keys_of(more))
    selection.add(more)
    selection.note_withdrawn(more.filter(ad => not texts.has(survey.ads[ad].key)))
    descriptions = texts.filter((key, _) => found.any(round => round.has(key)))
    more = budget.replacements(
      survey,
      selection,
      if is_plain { Set() } else { survey.unaffected_by(news) },
    )
    news.clear()
    if more.is_empty() and is_plain {
      needed_before = survey.needed_pairs().size
      for vacancy in survey.occupation.vacancies_among(
        vacancies.found_in(survey, descriptions, 40)
      ) {
        survey.set_aside = survey.set_aside.filter(ad => not vacancy.ads.has(survey.ads[ad]))
      }

      if survey.needed_pairs().size == needed_before { return found }
      more = budget.duplicates(survey, selection)
    } else if more.is_empty() {
      changed = read_ads.catch_up(survey, descriptions)
      news = originals.step_back(edit survey, read_ads, changed, 40)
      if news.is_empty() { return found }
      more = budget.duplicates(survey, selection, survey.unaffected_by(news))
    }
  }
}

test "looking only at what has changed chooses the same ads, in the same order" (
  seed: u32,
  limit: u8?,
) {
  var listed = List<Ad>(), texts = Map<Key, Text>(), rng = random.new(seed)
  for at in 0..30 + rng.below(40) {
    titles: List<Text> = ["Casual RN", "RN", "RN", "RN", "RN", "RN", "Cook", "Job{at}"]
    title = titles[if at < 30 { rng.below(8) } else { 7 }]  // The rest can only be samples.
    var ad = sample("{at}", title, "Employer{rng.below(8)}", 7 * rng.below(8))
    ad.place.suburb = ["", "", "Bondi", "Manly"][rng.below(4)]
    stock = [banksia.about, about_us, ""][rng.below(3)]
    duties = [banksia.nurse, banksia.nurse, banksia.nurse, banksia.theatre][rng.below(4)]
    if rng.below(if at < 30 { 6 } else { 2 }) > 0 { texts[ad.key] = "{stock}\n{duties}" }
    listed.push(ad)
  }

  survey = Survey.of(listed, 1, Occupation.of("casual"))
  max_details = limit.map(most => Size(most % 30))
  expect rounds(survey, texts, max_details, is_plain: false)
    == rounds(survey, texts, max_details, is_plain: true)
}

// Each ad is an id, a title, an advertiser, a week and a description, unless that's empty. Returns
// the ids that each round chose.
fn rounds_for_casual(market: [(Str, Str, Str, Int, Text)]) -> List<Text> {
  var listed = List<Ad>(), texts = Map<Key, Text>()
  for (id, title, advertiser, week, text) in market {
    ad = sample(id, title, advertiser, 7 * week)
    if not text.is_empty() { texts[ad.key] = text }
    listed.push(ad)
  }

  found = rounds(Survey.of(listed, 1, Occupation.of("casual")), texts, none, each(true, false))
  found.map(round => round.map(key => key.id).sorted().join(""))
}

test "stock that's found on the way back through one vacancy can lead back through another" {
  market: List<(Str, Str, Str, Int, Text)> = [
    ("a", "Casual RN", "Banksia", 2, banksia.nurse),
    ("b", "RN", "Banksia", 1, banksia.nurse),
    ("c", "RN", "Acme", 0, "{about_us}\n{banksia.nurse}"),
    ("d", "Baker", "Acme", 0, "{about_us}\n{baking}"),
    ("p", "Casual Cook", "Hunt", 2, "{about_us}\n{banksia.cook}"),
    ("q", "Cook", "Medistaff", 1, "{banksia.about}\n{banksia.cook}"),
    ("r", "Cook", "Medistaff", 0, banksia.cook),
  ]
  expect rounds_for_casual(market) == ["abpq", "cd", "r"]
}

test "an earlier original's withdrawn samples are replaced, though it has another advertiser" {
  market: List<(Str, Str, Str, Int, Text)> = [
    ("a", "Casual RN", "Hunt", 2, banksia.nurse),
    ("b", "RN", "Hunt", 1, banksia.nurse),
    ("c", "RN", "Acme", 0, banksia.nurse),
    ("d", "Baker", "Acme", 3, ""),
    ("e", "Cook", "Acme", 2, banksia.cook),
    ("f", "Driver", "Acme", 1, ""),
    ("g", "Porter", "Acme", 0, banksia.driver),
  ]
  expect rounds_for_casual(market) == ["ab", "cde", "f", "g"]
}
