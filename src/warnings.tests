import ./ads { Ad }
import ./samples { baking, sample }
import ./vacancies

test "likely duplicates with no description are counted" {
  survey = Survey.of([sample("a"), sample("b"), sample("c", "Driver")], 30)
  expect count_unread(survey, Map()) == 2
  expect count_unread(survey, Map.of_pairs([(sample("a").key, baking)])) == 1
}

data Checked { title: u8, advertiser: u8, is_read: Bool }

test "ads that share a vacancy are counted if none of their advertiser's other titles was read" (
  drawn: List<Checked>,
) {
  titles: [[Str; 2]] = [["Baker", "URGENT: baker"], ["Head Baker", "Baker, Head"], ["Cook", "cook"]]
  names: [[Str; 2]] = [["Acme", "ACME Pty Ltd"], ["Hunt", "hunt"]]
  var listed = List<Ad>(), descriptions = Map<Key, Text>()
  for at, one in drawn {
    listed.push(sample("{at}", titles[one.title % 3][at % 2], names[one.advertiser % 2][at % 2]))
    if one.is_read { descriptions[listed[at].key] = baking }
  }

  survey = Survey.of(listed, 30)
  found = vacancies.found_in(survey, descriptions, 40)
  var expected = 0
  for at, one in drawn {
    others = drawn.filter(other => {
      other.advertiser % 2 == one.advertiser % 2 and other.title % 3 != one.title % 3
    })

    is_shared = found.any(vacancy => vacancy.ads.has(listed[at]) and vacancy.ads != [listed[at]])
    if is_shared and not others.is_empty() and not others.any(other => other.is_read) {
      expected += 1
    }
  }

  expect count_unchecked(survey, found, descriptions, Set()) == expected
}
