// Finds an advertiser's stock wording: the runs that it uses for two different jobs. Being repeated
// isn't enough, and nor is a second title, since a repost repeats every word and may be retitled.
import ./titles { Title }
import ./wording { Wording }
import ./words { Paragraph, Run }

// The least that a guess goes by: a short sentence in each ad, or about two added to one.
const min_swapped_words = 5
const min_added_words = 20

// The title and the description of one ad.
pub data Usage { title: Title, description: List<Paragraph> }

// An ad without the stock that has been found so far.
data Job { title: Title, wording: Wording }

// The ways that two ads show themselves to be for different jobs, beginning with the surest. Each
// is tried on what the earlier ones left, so that a repost whose stock was replaced isn't taken for
// another job.
type Sign = titles_and_wording | wording | guess

// Returns the stock runs among one advertiser's ads.
pub fn find(usages: [Usage]) -> Set<Run> {
  var stock = Set<Run>()
  for sign in Sign.all {
    jobs =
      usages.map(usage => Job { title: usage.title, wording: Wording.of(usage.description, stock) })
    stock.add_all(shared_by_different_jobs(jobs, sign))
  }

  stock
}

fn are_different(a: Job, b: Job, sign: Sign) -> Bool {
  match sign {
    :titles_and_wording => a.title.is_unrelated_to(b.title) and a.wording.diverges_from(b.wording)
    :wording => a.wording.diverges_from(b.wording)
    :guess => are_probably_different(a, b)
  }
}

// Two ads that differ by a sentence may be one job with a line changed, or two brief jobs under the
// same stock. If their stock is known, the rest is taken for the job. If not, the titles decide.
fn are_probably_different(a: Job, b: Job) -> Bool {
  if a.wording.had_stock or b.wording.had_stock or a.title == b.title { return false }

  (ours, theirs) =
    (a.wording.words_missing_from(b.wording), b.wording.words_missing_from(a.wording))
  min(ours, theirs) >= min_swapped_words
    or (a.title.is_unrelated_to(b.title) and max(ours, theirs) >= min_added_words)
}

// Comparing every two jobs would be too slow, so they're only compared if they share a run that
// isn't in the result yet, and then only once.
fn shared_by_different_jobs(jobs: [Job], sign: Sign) -> Set<Run> {
  var shared = Set<Run>(), users_by_run = Map<Run, List<Size>>()
  var last_compared_with = List<Size?>.filled(jobs.size, none)
  for user, job in jobs {
    for run in job.wording.runs {
      if shared.has(run) { continue }

      edit earlier_users = users_by_run.get_or_insert(run, [])
      for earlier in earlier_users {
        if last_compared_with[earlier] == user { continue }

        last_compared_with[earlier] = user
        if are_different(job, jobs[earlier], sign) {
          shared.add_all(job.wording.runs.intersection(jobs[earlier].wording.runs))
          break
        }
      }

      earlier_users.push(user)
    }
  }

  shared
}
