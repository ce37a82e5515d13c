// Finds the advertisers that a description names.
import crc
import ./summaries
import ./words

// Some advertisers' keys. `beginnings` has a checksum of each way that one starts, so that most
// words of a description take only one lookup.
pub type Names { keys: Set<Text>, beginnings: Set<u32> }

pub fn Names.of(take keys: Set<Text>) -> Names {
  var beginnings = Set<u32>()
  for key in keys {
    var checksum: u32 = 0
    for byte in key.bytes {
      checksum = crc.crc32c(checksum, [byte])
      beginnings.add(checksum)
    }
  }

  Names { keys, beginnings }
}

// Returns the keys that some whole words in a row spell out.
pub fn Names.found_in(self, description: Str) -> List<Text> {
  folded = words.folded(description)
  text = words.split_folded(folded).filter(word => not summaries.is_company_word(word))
  var found = List<Text>()
  for first in 0..text.size {
    var checksum: u32 = 0
    for last in first..text.size {
      checksum = crc.crc32c(checksum, text[last])
      if not @beginnings.has(checksum) { break }

      key = text[first..=last].join("")
      if @keys.has(key) { found.push_unique(key) }
    }
  }

  found
}
