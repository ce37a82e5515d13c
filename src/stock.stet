// Finds an advertiser's stock wording: the runs that it uses under unrelated job titles. Being
// repeated isn't enough, since a repost repeats every word.
import ./titles { Title }
import ./words { Run }

// The title of one ad, and the runs in its description.
pub data Usage { title: Title, runs: List<Run> }

// Returns the stock runs among one advertiser's ads.
pub fn find(usages: [Usage]) -> Set<Run> {
  users_by_run = users_of_each_run(usages)

  // The runs of a paragraph nearly all have the same users, so their titles are compared once.
  var verdicts = Map<List<Size>, Bool>(), stock = Set<Run>()
  for run, users in users_by_run {
    if users.size < 2 { continue }

    is_stock = verdicts.get_or_insert_by(users, () => has_unrelated(users, usages))
    if is_stock { stock.add(run) }
  }

  stock
}

fn users_of_each_run(usages: [Usage]) -> Map<Run, List<Size>> {
  var users_by_run = Map<Run, List<Size>>()
  for user, usage in usages {
    for run in usage.runs { users_by_run.get_or_insert(run, []).push(user) }
  }

  users_by_run
}

fn has_unrelated(users: [Size], usages: [Usage]) -> Bool {
  var seen = List<Title>()
  for user in users {
    title = usages[user].title
    if seen.has(title) { continue }
    if seen.any(earlier => earlier.is_unrelated_to(title)) { return true }

    seen.push(title)
  }

  false
}
