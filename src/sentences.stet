// Divides a description into lines and sentences, without dividing a notice. Its date, number or
// name wouldn't be recognized apart from its cue.
import unicode
import ./notices

// Returns the lines that aren't blank, with one space between words. A label, such as "Closing
// date:", is joined to the line after it.
pub fn lines(description: Str) -> List<Text> {
  var found = List<Text>()
  for line in description.lines() {
    text = unicode.words(line).join(" ")
    if text.is_empty() { continue }

    if found.last() is some(previous) and notices.is_label(previous) {
      found[found.size - 1].add(" {text}")
    } else {
      found.push(text)
    }
  }

  found
}

// A full stop needs a space after it, since an email address has one too. A question stays with
// its answer, as in "Want to know more? Call Mei."
pub fn split(line: Str) -> List<Str> {
  var found = List<Str>(), start = 0, end = 0
  for part in line.split_text(". ") {
    if end > 0 and not notices.continues_after_full_stop(line[start..end - 2], part) {
      found.push(line[start..end - 2])
      start = end
    }

    end += part.size + 2
  }

  found.push(line[start..])
  found.flat_map(part => part.split('!').list())
}
