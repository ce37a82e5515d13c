import random
import ./samples { about_the_agency, about_us, baking, driving, icing, sample }

// Two of the jobs have one title, so only their wording tells them apart.
table Job | title: Str | duties: Str {
  bread   | "Baker"    | baking
  cakes   | "Baker"    | icing
  van     | "Driver"   | driving
}

table Advertiser | stock: Str {
  employer       | about_us
  agency         | about_the_agency
}

data Draft { job: Job, by: Advertiser, posted: u8 }

// Returns the positions of the drafts for each vacancy, after listing them in a shuffled order.
fn groups(drafts: [Draft], max_details: Size?, seed: u32) -> List<List<Int>> {
  var listed = List<Ad>(), texts = Map<Key, Text>(), rng = random.new(seed)
  for position, draft in drafts {
    ad = sample("{position}", draft.job.title, draft.by.name, draft.posted)
    texts[ad.key] = "{draft.by.stock}\n{draft.job.duties}"
    listed.push(ad)
  }

  rng.shuffle(edit listed)
  survey = Survey.of(listed, 30)
  descriptions = Map.of(survey.ads_to_read(max_details), key => (key, texts[key]))
  survey.vacancies(descriptions, matching.default_threshold).map(vacancy => {
    vacancy.ads.map(ad => ad.key.id.to_int() else panic("ids are positions")).sorted()
  })
}

test "the real openings are found" (drafts: List<Draft>, seed: u32) {
  // An ad is up for six more days after it's posted, and then 30 are allowed.
  var expected = List<List<Int>>()
  for job in Job.all {
    positions = List.filled_by(drafts.size, at => Int(at)).filter(at => drafts[at].job == job)
    var previous: Int? = none
    for at in positions.sorted_by(each => drafts[each].posted) {
      if not (previous is some(day) and drafts[at].posted - day <= 36) { expected.push([]) }
      expected[expected.size - 1].push(at)
      previous = drafts[at].posted
    }
  }

  expect groups(drafts, none, seed).sorted() == expected.map(group => group.sorted()).sorted()
}

test "a copy is found though neither advertiser has another job to show its stock" {
  drafts = Advertiser.all.map(by => Draft { job: :cakes, by, posted: 0 })
  expect groups(drafts, none, 0) == [[0, 1]]
}

test "on any budget, different jobs stay apart and the order doesn't matter" (
  drafts: List<Draft>,
  max_details: u8,
  seed: u32,
) {
  found = groups(drafts, max_details % 10, seed)
  expect found.all(group => group.all(at => drafts[at].job == drafts[group[0]].job))
  expect found == groups(drafts, max_details % 10, 0)
}

test "likely duplicates with no description are counted" {
  survey = Survey.of([sample("a"), sample("b"), sample("c", "Driver")], 30)
  expect survey.count_unread(Map()) == 2
  expect survey.count_unread(Map.of_pairs([(sample("a").key, baking)])) == 1
}

test "an agency's copy with no suburb doesn't merge a chain's openings in two" {
  sydney = sample("a").place
  listed = [
    Ad { ..sample("a"), place: ads.Place { ..sydney, suburb: "Bondi" } },
    Ad { ..sample("b"), place: ads.Place { ..sydney, suburb: "Manly" } },
    sample("c", advertiser: "Hunt"),
  ]
  found = Survey.of(listed, 30).vacancies(Map.of(listed, ad => (ad.key, Text(baking))), 100)
  expect found.map(vacancy => vacancy.ads.map(ad => ad.key.id).join("")) == ["ac", "b"]
}
