fn usage(title: Str, runs: List<Run>) -> Usage { Usage { title: Title.of(title), runs } }

test "wording that's used for unrelated jobs is stock" {
  expect find([usage("Baker", [1, 2]), usage("Driver", [2, 3])]).keys() == [2]
}

test "reposting an ad doesn't make it stock, even under a new title" {
  titles = ["Payroll Officer", "Payroll Officer", "Payroll Specialist"]
  expect find(titles.map(title => usage(title, [1, 2, 1]))).is_empty()
}

test "a title that's related to two others doesn't hide that they're unrelated" {
  expect find(["Baker and Cook", "Baker", "Cook"].map(title => usage(title, [1]))).has(1)
}

type FewRuns = Run where it < 4

// Each letter is a word of a title.
table Letters | text: Str {
  x           | "x"
  y           | "y"
  z           | "z"
  xy          | "x y"
  yz          | "y z"
}

test "matches a simple model" (ads: List<(Letters, List<FewRuns>)>, run: FewRuns) {
  users = ads.filter(ad => ad.1.has(run)).map(ad => ad.0.name)
  is_stock = users.any(a => users.any(b => not a.bytes.any(letter => b.bytes.has(letter))))
  expect find(ads.map(ad => usage(ad.0.text, ad.1.map(each => Run(each))))).has(run) == is_stock
}
