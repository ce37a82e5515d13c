// Finds an advertiser's stock wording: the runs that it uses for two different jobs. Being repeated
// isn't enough, and nor is a second title, since a repost repeats every word and may be retitled.
part stock_search

import ./layout { Paragraph, Sentence }
import ./notices { Kind }
import ./reposts
import ./titles { Title }
import ./wording
import ./words { Run }

// An ad needs about a sentence that another lacks, before it's taken to say something different.
const min_different_words = 10

// A repost may swap one sentence for another, so two jobs have to differ by more than that.
const min_different_words_in_all = 40

// The least that a guess goes by: a short sentence in each ad, or about two added to one.
const min_swapped_words = 5
const min_added_words = 20

// The title and the description of one ad.
pub data Usage { title: Title, description: List<Paragraph> }

// An ad without the stock that has been found so far.
data Job { title: Title, had_stock: Bool, sentences: Map<u64, List<u64>>, vocabulary: Set<u64> }

// Its stock is removed sentence by sentence, so that where its lines break can't make it look like
// another job. Its notices only count if it has nothing else.
fn Job.of(usage: Usage, stock: Set<Run>) -> Job {
  description = usage.description
  had_stock = description.any(paragraph => wording.is_stock(paragraph.runs, stock))
  var sentences = own_sentences(description, :duties, stock)
  if sentences.is_empty() and not reposts.says_more_than(description, stock) {
    sentences = own_sentences(description, :notice, stock)
  }

  Job {
    title: usage.title,
    had_stock,
    vocabulary: Set.of(sentences.flat_map(sentence => sentence.words)),
    sentences: Map.of(sentences, sentence => (sentence.hash, sentence.words)),
  }
}

fn own_sentences(description: [Paragraph], kind: Kind, stock: Set<Run>) -> List<Sentence> {
  var own = List<Sentence>()
  for paragraph in description {
    if paragraph.kind != kind { continue }
    own.append(
      paragraph.sentences.filter(each => not wording.is_stock(words.runs(each.words), stock))
    )
  }

  own
}

// Counts the words in the sentences that the other lacks. A sentence that was only edited isn't
// missing, so a quarter of its words have to be new.
fn Job.words_missing_from(self, other: Job) -> Int {
  claim result == missing_words(self, other)

  var missing = 0
  for hash, sentence in @sentences {
    if other.sentences.has(hash) { continue }  // This only saves time.

    new_words = sentence.count(word => not other.vocabulary.has(word))
    if 4 * new_words >= sentence.size { missing += sentence.size }
  }

  missing
}

// The ways that two ads show themselves to be for different jobs, beginning with the surest. Each
// is tried on what the earlier ones left, so that a repost whose stock was replaced isn't taken for
// another job.
type Sign = titles_and_wording | wording | guess

spec fn missing_words(a: Job, b: Job) -> Int {
  a.sentences.entry_list().sum(entry => {
    new_words = entry.value.count(word => not b.vocabulary.has(word))
    if b.sentences.has(entry.key) or 4 * new_words < entry.value.size {
      0
    } else {
      entry.value.size
    }
  })
}

// The rules for each sign, as README.md gives them.
spec fn differ(a: Job, b: Job, sign: Sign) -> Bool {
  opaque

  (less, more) =
    (min(missing_words(a, b), missing_words(b, a)), max(missing_words(a, b), missing_words(b, a)))
  is_unrelated = a.title != b.title and every word in a.title.words { not b.title.words.has(word) }
  match sign {
    :titles_and_wording => is_unrelated and less >= 10 and less + more >= 40
    :wording => less >= 10 and less + more >= 40
    :guess => not (a.had_stock or b.had_stock)
      and a.title != b.title
      and (less >= 5 or (is_unrelated and more >= 20))
  }
}

// True if the titles have no word in common, and each ad says enough that the other doesn't.
pub spec fn are_clearly_different(a: Usage, b: Usage) -> Bool {
  opaque

  differ(Job.of(a, no_stock), Job.of(b, no_stock), :titles_and_wording)
}

pub spec fn has_shared_runs(stock: Set<Run>, a: Usage, b: Usage) -> Bool {
  opaque

  every run in layout.all_runs(a.description) {
    if layout.all_runs(b.description).has(run) { stock.has(run) }
  }
}

const no_stock = Set<Run>()

// Returns the stock runs among one advertiser's ads.
pub fn find(usages: [Usage]) -> Set<Run> {
  // Whatever two clearly different jobs share is stock.
  claim every a in usages, b in usages {
    if are_clearly_different(a, b) { has_shared_runs(result, a, b) }
  }

  // What only one ad says never is.
  claim every run in result {
    any a in 0..usages.size, b in 0..a {
      layout.all_runs(usages[a].description).has(run)
        and layout.all_runs(usages[b].description).has(run)
    }
  }

  runs = usages.map(usage => layout.all_runs(usage.description))
  var stock = copy no_stock
  for at, sign in Sign.all {
    invariant if at == 0 { identical(stock, no_stock) }
    invariant if at > 0 {
      every a in 0..usages.size, b in 0..a {
        if are_clearly_different(usages[a], usages[b]) { has_all_shared(stock, runs[a], runs[b]) }
      }
    }

    invariant every run in stock { is_shared(run, runs) }

    jobs = usages.map(usage => Job.of(usage, stock))
    prove if at == 0 {
      sign == :titles_and_wording
        and every a, job in jobs { identical(job, Job.of(usages[a], no_stock)) }
    }

    prove every a in 0..usages.size, b in 0..a {
      if at == 0 and are_clearly_different(usages[a], usages[b]) { differ(jobs[a], jobs[b], sign) }
    }

    add_shared_by_different_jobs(edit stock, jobs, runs, sign)
  }

  prove every a in 0..usages.size, b in 0..usages.size {
    if are_clearly_different(usages[a], usages[b]) {
      a != b
        and are_clearly_different(usages[b], usages[a])
        and has_all_shared(stock, runs[a], runs[b])
    }
  }

  stock
}

fn are_different(a: Job, b: Job, sign: Sign) -> Bool {
  claim result == differ(a, b, sign)

  match sign {
    :titles_and_wording => a.title.is_unrelated_to(b.title) and diverge(a, b)
    :wording => diverge(a, b)
    :guess => are_probably_different(a, b)
  }
}

// True if each says enough that the other doesn't for them to describe different work.
fn diverge(a: Job, b: Job) -> Bool {
  ours = a.words_missing_from(b)
  if ours < min_different_words { return false }

  theirs = b.words_missing_from(a)
  theirs >= min_different_words and ours + theirs >= min_different_words_in_all
}

// Two ads that differ by a sentence may be one job with a line changed, or two brief jobs under the
// same stock. If their stock is known, the rest is taken for the job. If not, the titles decide.
fn are_probably_different(a: Job, b: Job) -> Bool {
  if a.had_stock or b.had_stock or a.title == b.title { return false }

  (ours, theirs) = (a.words_missing_from(b), b.words_missing_from(a))
  min(ours, theirs) >= min_swapped_words
    or (a.title.is_unrelated_to(b.title) and max(ours, theirs) >= min_added_words)
}
