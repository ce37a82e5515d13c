import ./samples { day, sample }
import ./weeks { Period, Vacancy }

test "the document has the counts, what wasn't read, and each vacancy's ads" {
  findings = Report(Period { first: day(0), last: day(6) }, [Vacancy { ads: [sample("a")] }], 2, 3)
  expected = `{"weeks":[{"week_of":"2026-11-02","new":1,"continuing":0,"ads":1}],`
    + `"unread_likely_duplicates":2,"ads_with_unchecked_stock":3,"vacancies":[{"status":"new","ads":[`
    + `{"source":"board","id":"a","advertiser":"Acme","title":"Baker","state":"NSW",`
    + `"region":"Sydney","posted":"2026-11-02","closes":"2026-11-08","delisted":false}]}]}`
  expect text(findings) == "{expected}\n"
}

test "a delisted ad says so" {
  vacancy = Vacancy { ads: [Ad { ..sample("a"), is_delisted: true }] }
  findings = Report(Period { first: day(0), last: day(6) }, [vacancy], 0, 0)
  expect text(findings).contains(`"delisted":true`)
}
