// Compares job titles.
import ./collections { count_shared }
import ./layout { Paragraph }
import ./words

// Words that advertisers add to any title, and which say nothing about the job.
const filler: Set<Text> = Set.of(words.split("""
  a an and at for in of on the to with
  hiring immediate needed now readvertised required start urgent wanted
  casual full part permanent time
  """))

pub data Title { words: Set<Text> }

pub fn Title.of(text: Str) -> Title {
  Title { words: Set.of(words.split(text).filter(word => not filler.has(word))) }
}

// True if more than half of the shorter title is in the longer one.
pub fn Title.is_like(self, other: Title) -> Bool {
  self == other or 2 * count_shared(@words, other.words) > min(@words.size, other.words.size)
}

// True if the titles have no word in common, which suggests that they're for different jobs. A
// repost is often retitled, so titles that are merely unalike say less.
pub fn Title.is_unrelated_to(self, other: Title) -> Bool {
  self != other and not @words.has_any(other.words)
}

// True if a notice has all of the title's words, as "Baker wanted, call Mei" has for a baker.
pub fn Title.is_in_a_notice(self, description: [Paragraph]) -> Bool {
  wanted = @words.keys().flat_map(word => words.hashed(word))
  not wanted.is_empty() and description.any(paragraph => {
    paragraph.kind == :notice
      and paragraph.sentences.any(sentence => wanted.all(word => sentence.words.has(word)))
  })
}

// A title of each advertiser's, and the advertisers that have used more than one.
pub type TitlesInUse { one: Map<Text, Title> = Map(), pub readonly varied: Set<Text> = Set() }

pub fn TitlesInUse.new() -> TitlesInUse { TitlesInUse {} }

pub fn TitlesInUse.has_other_than(self, advertiser: Text, title: Title) -> Bool {
  @varied.has(advertiser) or (@one.get(advertiser) is some(used) and used != title)
}

pub fn TitlesInUse.add(edit self, advertiser: Text, title: Title) {
  claim every name: Text, other: Title {
    @has_other_than(name, other)
      == ((old self).has_other_than(name, other) or (name == advertiser and title != other))
  }

  if @has_other_than(advertiser, title) {
    @varied.add(advertiser)
  } else {
    @one[advertiser] = title
  }
}
