// Finds an advertiser's stock wording: the runs that it uses for two different jobs. Being repeated
// isn't enough, and nor is a second title, since a repost repeats every word and may be retitled.
import ./titles { Title }
import ./wording
import ./words { Paragraph, Run }

// An ad needs about a sentence that another lacks, before it's taken to say something different.
const min_different_words = 10

// A repost may swap one sentence for another, so two jobs have to differ by more than that.
const min_different_words_in_all = 40

// The least that a guess goes by: a short sentence in each ad, or about two added to one.
const min_swapped_words = 5
const min_added_words = 20

// The title and the description of one ad.
pub data Usage { title: Title, description: List<Paragraph> }

// An ad without the stock that has been found so far.
data Job { title: Title, had_stock: Bool, sentences: Map<u64, List<u64>>, vocabulary: Set<u64> }

fn Job.of(usage: Usage, stock: Set<Run>) -> Job {
  own = usage.description.filter(paragraph => not wording.is_stock(paragraph, stock))
  had_stock = own.size < usage.description.size
  sentences = wording.about_the_job(own).flat_map(paragraph => paragraph.sentences)
  Job {
    title: usage.title,
    had_stock,
    vocabulary: Set.of(sentences.flat_map(sentence => sentence.words)),
    sentences: Map.of(sentences, sentence => (sentence.hash, sentence.words)),
  }
}

// Counts the words in the sentences that the other lacks. A sentence that was only edited isn't
// missing, so a quarter of its words have to be new.
fn Job.words_missing_from(self, other: Job) -> Int {
  claim result == missing_words(self, other)

  var missing = 0
  for hash, sentence in @sentences {
    if other.sentences.has(hash) { continue }  // This only saves time.

    new_words = sentence.count(word => not other.vocabulary.has(word))
    if 4 * new_words >= sentence.size { missing += sentence.size }
  }

  missing
}

// The ways that two ads show themselves to be for different jobs, beginning with the surest. Each
// is tried on what the earlier ones left, so that a repost whose stock was replaced isn't taken for
// another job.
type Sign = titles_and_wording | wording | guess

spec fn missing_words(a: Job, b: Job) -> Int {
  a.sentences.entry_list().sum(entry => {
    new_words = entry.value.count(word => not b.vocabulary.has(word))
    if b.sentences.has(entry.key) or 4 * new_words < entry.value.size {
      0
    } else {
      entry.value.size
    }
  })
}

// The rules for each sign, as README.md gives them.
spec fn differ(a: Job, b: Job, sign: Sign) -> Bool {
  opaque

  (less, more) =
    (min(missing_words(a, b), missing_words(b, a)), max(missing_words(a, b), missing_words(b, a)))
  is_unrelated = a.title != b.title and every word in a.title.words { not b.title.words.has(word) }
  match sign {
    :titles_and_wording => is_unrelated and less >= 10 and less + more >= 40
    :wording => less >= 10 and less + more >= 40
    :guess => not (a.had_stock or b.had_stock)
      and a.title != b.title
      and (less >= 5 or (is_unrelated and more >= 20))
  }
}

// True if the titles have no word in common, and each ad says enough that the other doesn't.
pub spec fn are_clearly_different(a: Usage, b: Usage) -> Bool {
  opaque

  differ(Job.of(a, no_stock), Job.of(b, no_stock), :titles_and_wording)
}

pub spec fn has_shared_runs(stock: Set<Run>, a: Usage, b: Usage) -> Bool {
  every run in words.all_runs(a.description) {
    if words.all_runs(b.description).has(run) { stock.has(run) }
  }
}

const no_stock = Set<Run>()

// Returns the stock runs among one advertiser's ads.
pub fn find(usages: [Usage]) -> Set<Run> {
  // Whatever two clearly different jobs share is stock.
  claim every a in usages, b in usages {
    if are_clearly_different(a, b) { has_shared_runs(result, a, b) }
  }

  // What only one ad says never is.
  claim every run in result {
    any a in 0..usages.size, b in 0..a {
      words.all_runs(usages[a].description).has(run)
        and words.all_runs(usages[b].description).has(run)
    }
  }

  runs = usages.map(usage => words.all_runs(usage.description))
  var stock = copy no_stock
  for at, sign in Sign.all {
    invariant if at == 0 { identical(stock, no_stock) }
    invariant if at > 0 {
      every a in 0..usages.size, b in 0..a {
        if are_clearly_different(usages[a], usages[b]) { has_all_shared(stock, runs[a], runs[b]) }
      }
    }

    invariant every run in stock { is_shared(run, runs) }

    jobs = usages.map(usage => Job.of(usage, stock))
    prove if at == 0 {
      sign == :titles_and_wording
        and every a, job in jobs { identical(job, Job.of(usages[a], no_stock)) }
    }

    prove every a in 0..usages.size, b in 0..a {
      if at == 0 and are_clearly_different(usages[a], usages[b]) { differ(jobs[a], jobs[b], sign) }
    }

    add_shared_by_different_jobs(edit stock, jobs, runs, sign)
  }

  prove every a in 0..usages.size, b in 0..usages.size {
    if are_clearly_different(usages[a], usages[b]) {
      a != b
        and are_clearly_different(usages[b], usages[a])
        and has_all_shared(stock, runs[a], runs[b])
    }
  }

  stock
}

fn are_different(a: Job, b: Job, sign: Sign) -> Bool {
  claim result == differ(a, b, sign)

  match sign {
    :titles_and_wording => a.title.is_unrelated_to(b.title) and diverge(a, b)
    :wording => diverge(a, b)
    :guess => are_probably_different(a, b)
  }
}

// True if each says enough that the other doesn't for them to describe different work.
fn diverge(a: Job, b: Job) -> Bool {
  ours = a.words_missing_from(b)
  if ours < min_different_words { return false }

  theirs = b.words_missing_from(a)
  theirs >= min_different_words and ours + theirs >= min_different_words_in_all
}

// Two ads that differ by a sentence may be one job with a line changed, or two brief jobs under the
// same stock. If their stock is known, the rest is taken for the job. If not, the titles decide.
fn are_probably_different(a: Job, b: Job) -> Bool {
  if a.had_stock or b.had_stock or a.title == b.title { return false }

  (ours, theirs) = (a.words_missing_from(b), b.words_missing_from(a))
  min(ours, theirs) >= min_swapped_words
    or (a.title.is_unrelated_to(b.title) and max(ours, theirs) >= min_added_words)
}

spec fn has_all_shared(stock: Set<Run>, a: Set<Run>, b: Set<Run>) -> Bool {
  every run in a {
    if b.has(run) { stock.has(run) }
  }
}

spec fn is_shared(run: Run, runs: [Set<Run>]) -> Bool {
  opaque

  any a in 0..runs.size, b in 0..a { runs[a].has(run) and runs[b].has(run) }
}

// `runs` has each job's runs. Comparing every two jobs would be too slow, so they're only compared
// if they share a run that isn't in the stock yet, and then only once.
fn add_shared_by_different_jobs(edit stock: Set<Run>, jobs: [Job], runs: [Set<Run>], sign: Sign) {
  require runs.size == jobs.size

  claim every run in old stock { stock.has(run) }
  claim every run in stock { (old stock).has(run) or is_shared(run, runs) }
  claim every a in 0..jobs.size, b in 0..a {
    if differ(jobs[a], jobs[b], sign) { has_all_shared(stock, runs[a], runs[b]) }
  }

  var users_by_run = Map<Run, List<Size>>()
  var last_compared_with = List<Size>.filled_by(jobs.size, user => user)
  for user in 0..jobs.size {
    add_shared_with_earlier(
      edit stock,
      user,
      jobs,
      runs,
      sign,
      edit users_by_run,
      edit last_compared_with,
    )
  }
}

// True if it lists the first `count` jobs under each of their runs, unless that's stock already.
spec fn is_index_of(
  users_by_run: Map<Run, List<Size>>,
  runs: [Set<Run>],
  count: Int,
  stock: Set<Run>,
) -> Bool {
  0 <= count <= runs.size
    and (every run, users in users_by_run {
      every user in users { user < runs.size and user < count and runs[user].has(run) }
    })
    and every user in 0..count {
      every run in runs[user] {
        stock.has(run) or (users_by_run.has(run) and users_by_run[run].has(user))
      }
    }
}

fn add_shared_with_earlier(
  edit stock: Set<Run>,
  user: Size,
  jobs: [Job],
  runs: [Set<Run>],
  sign: Sign,
  edit users_by_run: Map<Run, List<Size>>,
  edit last_compared_with: List<Size>,
) {
  proved require user < jobs.size
    and runs.size == jobs.size
    and last_compared_with.size == jobs.size
  proved require last_compared_with[user] == user
  proved require is_index_of(users_by_run, runs, user, stock)
  proved require every each, last in last_compared_with {
    last == each or (each < user and last < user)
  }

  claim every run in old stock { stock.has(run) }
  claim every run in stock { (old stock).has(run) or is_shared(run, runs) }
  claim every b in 0..user {
    if differ(jobs[user], jobs[b], sign) { has_all_shared(stock, runs[user], runs[b]) }
  }

  claim is_index_of(users_by_run, runs, user + 1, stock)
  claim last_compared_with.size == jobs.size
  claim every each, last in last_compared_with { last == each or (each < user and last <= user) }

  own_runs = runs[user].keys()
  for at, run in own_runs {
    invariant every each in old stock { stock.has(each) }
    invariant every each in stock { (old stock).has(each) or is_shared(each, runs) }
    invariant last_compared_with.size == jobs.size and last_compared_with[user] == user
    invariant every each, last in last_compared_with {
      last == each or (each < user and last <= user)
    }

    invariant every b in 0..user {
      if last_compared_with[b] == user and differ(jobs[user], jobs[b], sign) {
        has_all_shared(stock, runs[user], runs[b])
      }
    }

    invariant every each, users in users_by_run {
      every b in users { b <= user and runs[b].has(each) }
    }

    invariant every b in 0..user {
      every each in runs[b] {
        stock.has(each) or (users_by_run.has(each) and users_by_run[each].has(b))
      }
    }

    invariant every each in own_runs[..at] {
      stock.has(each) or (users_by_run.has(each) and users_by_run[each].has(user))
    }

    invariant every each in own_runs[..at] {
      stock.has(each) or every b in 0..user {
        if runs[b].has(each) { last_compared_with[b] == user }
      }
    }

    if stock.has(run) { continue }

    spec last_before = last_compared_with
    edit earlier_users = users_by_run.get_or_insert(run, [])
    if first_different(user, earlier_users, jobs, sign, edit last_compared_with) is some(earlier) {
      prove last_before[earlier] != user
      prove earlier < user and runs[earlier].has(run)
      stock.add_all(runs[user].intersection(runs[earlier]))
    }

    earlier_users.push(user)
  }
}

// Returns the first of these jobs that's different from `user`, among those not yet compared with
// it.
fn first_different(
  user: Size,
  others: [Size],
  jobs: [Job],
  sign: Sign,
  edit last_compared_with: List<Size>,
) -> Size? {
  proved require user < jobs.size and last_compared_with.size == jobs.size

  claim last_compared_with.size == jobs.size
  claim if result is some(other) {
    others.has(other) and other < jobs.size and (old last_compared_with)[other] != user
  }

  claim if result is none {
    every other in others { last_compared_with.get(other) == user }
  }

  claim every other, last in last_compared_with {
    last == (old last_compared_with)[other]
      or (last == user and (result == other or not differ(jobs[user], jobs[other], sign)))
  }

  for other in others {
    if last_compared_with[other] == user { continue }

    last_compared_with[other] = user
    if are_different(jobs[user], jobs[other], sign) { return other }
  }

  none
}
