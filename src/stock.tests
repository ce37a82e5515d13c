import ./samples { about_the_agency, about_us, baking, driving, icing }

fn usage(title: Str, text: Str) -> Usage {
  Usage { title: Title.of(title), description: layout.paragraphs(text) }
}

// Includes the runs that cross a line break. No line of these texts is shorter than a run.
fn runs_in(text: Str) -> Set<Run> { Set.of(words.runs(words.hashed(text))) }

test "wording that's used for unrelated jobs is stock" {
  ads = [usage("Baker", "{about_us}\n{baking}"), usage("Driver", "{driving}\n{about_us}")]
  expect find(ads) == runs_in(about_us)
}

test "reposting an ad doesn't make it stock, even under a new title" {
  titles = ["Payroll Officer", "Payroll Officer", "Payroll Specialist", "Wages Clerk"]
  expect find(titles.map(title => usage(title, "{about_us}\n{baking}\n{about_us}"))).is_empty()
}

test "an ad that's like two others doesn't hide that they're different jobs" {
  ads = [
    usage("Baker and Driver", "{about_us}\n{baking}\n{driving}"),
    usage("Baker", "{about_us}\n{baking}"),
    usage("Driver", "{about_us}\n{driving}"),
  ]
  expect find(ads) == runs_in(about_us)
}

test "jobs of one sentence show the stock, unless it has been found already" {
  (oven, van) = ("Bake our bread each morning.", "Drive the van around town.")
  expect find([usage("Baker", "{about_us}\n{oven}"), usage("Driver", "{about_us}\n{van}")])
    == runs_in(about_us)

  ads = [
    usage("Baker", "{about_us}\n{baking}\n{oven}"),
    usage("Artisan", "{about_us}\n{baking}\n{van}"),
    usage("Driver", "{about_us}\n{driving}"),
  ]
  expect find(ads) == runs_in(about_us)
}

test "wording that's used for different work is stock, whatever the titles" {
  ads = [usage("Baker", "{about_us}\n{baking}"), usage("Baker", "{about_us}\n{icing}")]
  expect find(ads) == runs_in(about_us)
}

test "a repost under the advertiser's other stock doesn't make its duties stock" {
  ads = [
    usage("Baker", "{about_us}\n{baking}"),
    usage("Baker", "{about_the_agency}\n{baking}"),
    usage("Driver", "{about_us}\n{driving}"),
    usage("Decorator", "{about_the_agency}\n{icing}"),
  ]
  expect find(ads) == runs_in(about_us).union(runs_in(about_the_agency))
}

fn duties_diverge(first: Str, second: Str) -> Bool {
  jobs = [first, second].map(duties => Job.of(usage("Baker", "{about_us}\n{duties}"), Set()))
  diverge(jobs[0], jobs[1])
}

test "ads with different duties diverge" { expect duties_diverge(baking, icing) }

test "edits, additions and short notes don't make ads diverge" {
  expect not duties_diverge(
    baking,
    baking.replace("four", "five").replace("two years", "six months"),
  )
  expect not duties_diverge(baking, "{baking}\n{icing}")
  expect not duties_diverge(
    "{baking}\nCall Anna by 3 May",
    "{baking}\nPrevious applicants needn't reapply",
  )
}

// A sentence of this many different words, which all begin with the letter.
fn sentence(letter: Str, size: Size) -> Text {
  List.filled_by(size, at => "{letter}{at}").join(" ")
}

test "to diverge takes ten words each, and forty between them" {
  expect duties_diverge(sentence("a", 10), sentence("b", 30))
  expect not duties_diverge(sentence("a", 9), sentence("b", 60))
  expect not duties_diverge(sentence("a", 19), sentence("b", 20))
}

// Each letter is a word of a title.
table Letters | text: Str {
  x           | "x"
  y           | "y"
  z           | "z"
  xy          | "x y"
  yz          | "y z"
}

// A paragraph that has no word in common with any other.
table Block | size: Size {
  a         | 4
  b         | 5
  c         | 10
  d         | 15
  e         | 20
  f         | 30
}

fn text_of(blocks: [Block]) -> Text {
  blocks.map(block => List.filled_by(block.size, at => "{block.name}{at}").join(" ")).join("\n")
}

data Draft { title: Letters, has_block: [Bool; 6] }

fn Draft.blocks(self) -> List<Block> { Block.all.filter(block => @has_block[Int(block)]) }

fn model_differs(one: Draft, other: Draft, stock: [Block], sign: Sign) -> Bool {
  sizes = [(one, other), (other, one)].map(((has, lacks)) => {
    has.blocks()
      .filter(block => not lacks.blocks().has(block) and not stock.has(block))
      .sum(block => Int(block.size))
  })

  is_unrelated = not one.title.name.bytes.any(letter => other.title.name.has(letter))
  is_clear = sizes.all(size => size >= 10) and sizes.sum() >= 40
  is_in_doubt = (one.blocks() + other.blocks()).all(block => not stock.has(block))
  match sign {
    :titles_and_wording => is_unrelated and is_clear
    :wording => is_clear
    :guess => is_in_doubt
      and one.title != other.title
      and (sizes.all(size => size >= 5) or (is_unrelated and sizes.any(size => size >= 20)))
  }
}

type Drafts = List<Draft> where it.size <= 6

test "matches a simple model" (drafts: Drafts) {
  var stock = List<Block>(), expected = Set<Run>()
  for sign in Sign.all {
    var found = List<Block>()
    for one in drafts {
      for other in drafts.filter(each => model_differs(one, each, stock, sign)) {
        found.append(one.blocks().filter(block => other.blocks().has(block)))
        expected.add_all(
          runs_in(text_of(one.blocks())).intersection(runs_in(text_of(other.blocks())))
        )
      }
    }

    stock.append(found)
  }

  expect find(drafts.map(draft => usage(draft.title.text, text_of(draft.blocks())))) == expected
}
