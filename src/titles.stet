// Compares job titles.
import ./words

// Words that advertisers add to any title, and which say nothing about the job.
const filler: Set<Text> = Set.of(words.split("""
  a an and at for in of on the to with
  hiring immediate needed now readvertised required start urgent wanted
  casual full part permanent time
  """))

pub data Title { words: Set<Text> }

pub fn Title.of(text: Str) -> Title {
  Title { words: Set.of(words.split(text).filter(word => not filler.has(word))) }
}

// True if more than half of the shorter title is in the longer one.
pub fn Title.is_like(self, other: Title) -> Bool {
  self == other or 2 * words.count_shared(@words, other.words) > min(@words.size, other.words.size)
}

// True if the titles have no word in common, which suggests that they're for different jobs. A
// repost is often retitled, so titles that are merely unalike say less.
pub fn Title.is_unrelated_to(self, other: Title) -> Bool {
  self != other and not @words.has_any(other.words)
}
