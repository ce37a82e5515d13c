// Finds an advertiser's stock wording: the runs that it uses for two different jobs. Being repeated
// isn't enough, and nor is a second title, since a repost repeats every word and may be retitled.
import ./titles { Title }
import ./wording
import ./words { Paragraph, Run }

// An ad needs about a sentence that another lacks, before it's taken to say something different.
const min_different_words = 10

// A repost may swap one sentence for another, so two jobs have to differ by more than that.
const min_different_words_in_all = 40

// The least that a guess goes by: a short sentence in each ad, or about two added to one.
const min_swapped_words = 5
const min_added_words = 20

// The title and the description of one ad.
pub data Usage { title: Title, description: List<Paragraph> }

// An ad without the stock that has been found so far.
data Job { title: Title, had_stock: Bool, sentences: Map<u64, List<u64>>, vocabulary: Set<u64> }

fn Job.of(usage: Usage, stock: Set<Run>) -> Job {
  own = usage.description.filter(paragraph => not wording.is_stock(paragraph, stock))
  sentences = wording.about_the_job(own, stock).flat_map(paragraph => paragraph.sentences)
  Job {
    title: usage.title,
    had_stock: own.size < usage.description.size,
    vocabulary: Set.of(sentences.flat_map(sentence => sentence.words)),
    sentences: Map.of(sentences, sentence => (sentence.hash, sentence.words)),
  }
}

// Counts the words in the sentences that the other lacks. A sentence that was only edited isn't
// missing, so a quarter of its words have to be new.
fn Job.words_missing_from(self, other: Job) -> Int {
  var missing = 0
  for hash, sentence in @sentences {
    if other.sentences.has(hash) { continue }  // This only saves time.

    new_words = sentence.count(word => not other.vocabulary.has(word))
    if 4 * new_words >= sentence.size { missing += sentence.size }
  }

  missing
}

// The ways that two ads show themselves to be for different jobs, beginning with the surest. Each
// is tried on what the earlier ones left, so that a repost whose stock was replaced isn't taken for
// another job.
type Sign = titles_and_wording | wording | guess

// Returns the stock runs among one advertiser's ads.
pub fn find(usages: [Usage]) -> Set<Run> {
  runs = usages.map(usage => words.all_runs(usage.description))
  var stock = Set<Run>()
  for sign in Sign.all {
    jobs = usages.map(usage => Job.of(usage, stock))
    add_shared_by_different_jobs(edit stock, jobs, runs, sign)
  }

  stock
}

fn are_different(a: Job, b: Job, sign: Sign) -> Bool {
  match sign {
    :titles_and_wording => a.title.is_unrelated_to(b.title) and diverge(a, b)
    :wording => diverge(a, b)
    :guess => are_probably_different(a, b)
  }
}

// True if each says enough that the other doesn't for them to describe different work.
fn diverge(a: Job, b: Job) -> Bool {
  ours = a.words_missing_from(b)
  if ours < min_different_words { return false }

  theirs = b.words_missing_from(a)
  theirs >= min_different_words and ours + theirs >= min_different_words_in_all
}

// Two ads that differ by a sentence may be one job with a line changed, or two brief jobs under the
// same stock. If their stock is known, the rest is taken for the job. If not, the titles decide.
fn are_probably_different(a: Job, b: Job) -> Bool {
  if a.had_stock or b.had_stock or a.title == b.title { return false }

  (ours, theirs) = (a.words_missing_from(b), b.words_missing_from(a))
  min(ours, theirs) >= min_swapped_words
    or (a.title.is_unrelated_to(b.title) and max(ours, theirs) >= min_added_words)
}

// `runs` has each job's runs. Comparing every two jobs would be too slow, so they're only compared
// if they share a run that isn't in the stock yet, and then only once.
fn add_shared_by_different_jobs(edit stock: Set<Run>, jobs: [Job], runs: [Set<Run>], sign: Sign) {
  var users_by_run = Map<Run, List<Size>>()
  var last_compared_with = List<Size>.filled_by(jobs.size, user => user)
  for user, job in jobs {
    for run in runs[user] {
      if stock.has(run) { continue }

      edit earlier_users = users_by_run.get_or_insert(run, [])
      for earlier in earlier_users {
        if last_compared_with[earlier] == user { continue }

        last_compared_with[earlier] = user
        if are_different(job, jobs[earlier], sign) {
          stock.add_all(runs[user].intersection(runs[earlier]))
          break
        }
      }

      earlier_users.push(user)
    }
  }
}
