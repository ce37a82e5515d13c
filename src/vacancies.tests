import random
import ./ads { Ad, Key }
import ./banksia
import ./budget
import ./known { Known }
import ./samples { about_the_agency, about_us, baking, driving, icing, sample }
import ./selection { Selection }

// Two of the jobs have one title, so only their wording tells them apart.
table Job | title: Str | duties: Str {
  bread   | "Baker"    | baking
  cakes   | "Baker"    | icing
  van     | "Driver"   | driving
}

table Advertiser | stock: Str {
  employer       | about_us
  agency         | about_the_agency
}

data Draft { job: Job, by: Advertiser, posted: u8 }

fn groups(drafts: [Draft], max_details: Size?, seed: u32) -> List<List<Int>> {
  market = drafts.map(draft => {
    ad = sample("", draft.job.title, draft.by.name, draft.posted)
    (ad, "{draft.by.stock}\n{draft.job.duties}")
  })

  grouped(market, max_details, seed)
}

// Groups the ads all at once, by these descriptions.
pub fn found_in(
  survey: Survey,
  descriptions: Map<Key, Text>,
  min_similarity: Threshold,
) -> List<Vacancy> {
  var read_ads = Corpus()
  _ = read_ads.catch_up(survey, descriptions)
  group(survey, read_ads, min_similarity).vacancies
}

// Takes each ad and its description, and lists the ads in a shuffled order. Returns the positions
// of the ads for each vacancy.
fn grouped(
  market: [(Ad, Text)],
  max_details: Size?,
  seed: u32,
  min_similarity: Threshold = matching.default_threshold,
) -> List<List<Int>> {
  var listed = List<Ad>(), by_key = Map<Key, Text>(), rng = random.new(seed)
  for position, (ad, text) in market {
    key = Key { source: :board, id: "{position}" }
    by_key[key] = text
    listed.push(Ad { ..ad, key })
  }

  rng.shuffle(edit listed)
  survey = Survey.of(listed, 30)
  chosen = budget.duplicates(survey, Selection(survey.ads, Known {}, max_details))
  descriptions = Map.of(survey.keys_of(chosen), key => (key, by_key[key]))
  found_in(survey, descriptions, min_similarity).map(vacancy => {
    vacancy.ads.map(ad => ad.key.id.to_int() else panic("ids are positions")).sorted()
  })
}

test "the real openings are found" (drafts: List<Draft>, seed: u32) {
  // An ad is up for six more days after it's posted, and then 30 are allowed.
  var expected = List<List<Int>>()
  for job in Job.all {
    positions = List.filled_by(drafts.size, at => Int(at)).filter(at => drafts[at].job == job)
    var previous: Int? = none
    for at in positions.sorted_by(each => drafts[each].posted) {
      if not (previous is some(day) and drafts[at].posted - day <= 36) { expected.push([]) }
      expected[expected.size - 1].push(at)
      previous = drafts[at].posted
    }
  }

  expect groups(drafts, none, seed).sorted() == expected.map(own => own.sorted()).sorted()
}

test "a copy is found though neither advertiser has another job to show its stock" {
  drafts = Advertiser.all.map(by => Draft { job: :cakes, by, posted: 0 })
  expect groups(drafts, none, 0) == [[0, 1]]
}

test "on any budget, different jobs stay apart and the order doesn't matter" (
  drafts: List<Draft>,
  max_details: u8,
  seed: u32,
) {
  found = groups(drafts, max_details % 10, seed)
  expect found.all(own => own.all(at => drafts[at].job == drafts[own[0]].job))
  expect found == groups(drafts, max_details % 10, 0)
}

test "an agency's copy with no suburb doesn't merge a chain's openings in two" {
  sydney = sample("a").place
  listed = [
    Ad { ..sample("a"), place: ads.Place { ..sydney, suburb: "Bondi" } },
    Ad { ..sample("b"), place: ads.Place { ..sydney, suburb: "Manly" } },
    sample("c", advertiser: "Hunt"),
  ]
  found = found_in(Survey.of(listed, 30), Map.of(listed, ad => (ad.key, Text(baking))), 100)
  expect found.map(vacancy => vacancy.ads.map(ad => ad.key.id).join("")) == ["ac", "b"]
}

// ## Telling reposts from stock

// One of Banksia's ads, with these lines after its stock.
fn banksias(title: Str, lines: [Str]) -> (Ad, Text) {
  (sample("", title, "Banksia"), "{banksia.about}\n{lines.join("\n")}")
}

fn cooks_ad() -> (Ad, Text) { banksias("Cook", [banksia.cook]) }

// True if one vacancy has the first `count` ads, and no others.
fn has_first_together(found: [List<Int>], count: Size) -> Bool {
  count == 0 or found.has(List.filled_by(count, at => Int(at)))
}

table Work | duties: Str {
  ward     | banksia.nurse
  theatre  | banksia.theatre
  bus      | banksia.driver
  helping  | banksia.help
}

table Closing | text: Str {
  unstated    | ""
  sunday      | banksia.first_closing
  friday      | banksia.second_closing
  terse       | "Closing date: 20/12/2026\nJob ref 77-1204"
  wordy       | "Get your resume and cover letter to us before our deadline of 9 January, since we interview soon afterwards."
}

table Contact | text: Str {
  unstated    | ""
  priya       | "For a confidential discussion about this opportunity, please call Priya Raman on (02) 9555 0101 during business hours."
  tom         | "Anything you're unsure of? Tom Nguyen, who heads people and culture, is happy to hear from candidates at tom@banksia.example."
  mei         | "Ask for Mei at reception."
}

data Ending { closing: Closing, contact: Contact, is_after_duties_on_their_line: Bool }

fn Ending.after(self, duties: Str) -> Text {
  separator = if @is_after_duties_on_their_line { " " } else { "\n" }
  [duties, @closing.text, @contact.text].join(separator)
}

test "reposts are one vacancy, whatever their closing dates, references and contacts" (
  work: Work,
  endings: List<Ending>,
  has_another_job: Bool,
  seed: u32,
) {
  var market = endings.map(ending => banksias("Carer", [ending.after(work.duties)]))
  if has_another_job { market.push(cooks_ad()) }
  expect has_first_together(grouped(market, none, seed), endings.size)
}

test "in one paragraph, two ads are one vacancy just if their duties are the same" (
  endings: (Ending, Ending),
  seed: u32,
) {
  (first, second) = (each(Work.all), each(Work.all))
  second_ending = each(endings.0, endings.1)
  posts = [endings.0.after(first.duties), second_ending.after(second.duties)].map(job => {
    (sample("", "Carer", "Banksia"), "{banksia.about} {job}".replace("\n", " "))
  })

  others = [cooks_ad(), banksias("Baker", [baking])]
  expect grouped(posts + others, none, seed).has([0, 1]) == (first == second)
}

test "a repost with brief duties is one vacancy though its new contact begins with a question" {
  separator = each(" ", "\n")
  market = [Contact.mei, :tom].map(contact => banksias("Carer", [
    "{banksia.help}{separator}{contact.text}",
  ]))
  expect has_first_together(grouped(market + [cooks_ad()], none, 0), 2)
}

test "a repost that's one paragraph is one vacancy though its long closing and contact change" {
  endings = [
    Ending { closing: :sunday, contact: :priya, is_after_duties_on_their_line: true },
    Ending { closing: :wordy, contact: :tom, is_after_duties_on_their_line: true },
  ]
  market = endings.map(ending => {
    (
      sample("", "Carer", "Banksia"),
      "{banksia.about} {ending.after(banksia.help)}".replace("\n", " "),
    )
  })

  expect has_first_together(
    grouped(market + [cooks_ad(), banksias("Driver", [banksia.driver])], none, 0),
    2,
  )
}

test "reposts are one vacancy though their duties look like a contact" {
  duties = each(
    "Forklift driver needed for nights in our chilled warehouse, call Dave on 0412 555 666",
    "Answer every call to our Parramatta office, and book each new client's first visit.",
  )
  closings = each(("", ""), (banksia.first_closing, banksia.second_closing))
  stock = each("", banksia.about)
  market = [
    (sample("", "Carer", "Banksia"), "{stock}\n{duties}\n{closings.0}"),
    (sample("", "Carer", "Banksia"), "{stock}\n{duties}\n{closings.1}"),
    cooks_ad(),
  ]
  expect has_first_together(grouped(market, none, 0), 2)
}

table Brief | duties: Str {
  nothing   | ""
  wanted    | "Baker wanted, call Mei"
  phones    | "Answer phone enquiries from NDIS participants."
  closing   | "Close the shop at 9pm."
  helping   | banksia.help
}

data BriefAd { brief: Brief, is_senior: Bool, closing: u8 }

type BriefAds = List<BriefAd> where it.size <= 5

test "a sentence that only gives a closing date or a reference never changes the groups" (
  posts: BriefAds,
  min_similarity: Threshold,
) {
  closings = [Closing.unstated, :sunday, :friday, :terse]
  found = [true, false].map(has_closings => {
    market = posts.map(post => {
      closing = if has_closings { closings[post.closing % 4] } else { Closing.unstated }
      title = if post.is_senior { "Senior Carer" } else { "Carer" }
      banksias(title, [post.brief.duties, closing.text])
    })

    grouped(market + [cooks_ad(), banksias("Baker", [baking])], none, 0, min_similarity)
  })

  expect found[0] == found[1]
}

test "a contact that's in the stock doesn't join ads that have nothing else" {
  contact = Contact.priya.text
  stock_only = banksias("Carer", [contact])
  market = [stock_only, stock_only, banksias("Cook", [banksia.cook, contact])]
  expect grouped(market, none, 0).size == 3
}

// Each has a cue, in its everyday sense.
table Task  | text: Str {
  phones    | "Greet each visitor warmly and answer the phone"
  enquiries | "Sort the morning mail and handle enquiries"
  questions | "Explain our fees and patiently answer questions"
  contact   | "Be the friendly first point of contact"
  quotes    | "Measure each kitchen and then prepare a quote"
  closing   | "Count the till, sweep up and close the shop"
}

table Setting | text: Str {
  tool        | "in Microsoft Outlook"
  program     | "using Xero"
  callers     | "from Medicare and Centrelink"
  subject     | "about the NDIS"
  clients     | "for our Telstra customers"
  area        | "across Western Sydney"
  landmark    | "near Manly wharf"
  station     | "close to Central station"
  transport   | "close to shops and 3 stations"
}

test "duties are compared, whatever place, tool or client they name" (
  first: Task,
  second: Task,
  setting: Setting,
  post: Post,
) {
  heading = each("", "Your day")
  market = [
    (sample("", "Carer", "Banksia"), "{heading}\n{first.text} {setting.text}."),
    (sample("", post.title, post.advertiser), "{heading}\n{second.text} {setting.text}."),
  ]
  expect grouped(market, none, 0).has([0, 1]) == (first == second)
}

// Ways to name a contact, who goes in place of the #.
table Approach | text: Str {
  phone        | "For a confidential chat, call # in our recruitment team on 02 9555 0101."
  email        | "Send your resume and a short letter to # at jobs@banksia.example."
  direct       | "For more information about this position please contact # from our office."
  role         | "To hear more about working with us, contact our clinical manager, #."
  enquiries    | "We would be glad to have any enquiries, in confidence, to #."
  department   | "If there's anything more you need, your contact in HR is #."
  touch        | "If this sounds like you, then get in contact with #."
  question     | "Do you have any questions about the role? # would love to help."
}

test "however a contact is named, a repost may change it" {
  approach = each(Approach.all)
  market = ["Priya Nair", "Tom Walsh"].map(name => {
    banksias("Carer", [banksia.help, approach.text.replace("#", name)])
  })

  expect grouped(market + [cooks_ad()], none, 0, 100).has([0, 1])
}

test "however a contact is named, it doesn't join two titles" (
  approach: Approach,
  min_similarity: Threshold,
) {
  text = "{each("", banksia.about)}\n{approach.text.replace("#", "Priya Nair")}"
  market = [
    (sample("", "Team Leader", "Banksia"), text),
    (sample("", "Night Team Leader", each("Banksia", "Hunt")), text),
    cooks_ad(),
    banksias("Driver", [banksia.driver]),
  ]
  expect grouped(market, none, 0, min_similarity).size == 4
}

table Aside | text: Str {
  unstated  | ""
  again     | "Previous applicants need not apply again, as they are still being considered."
  start     | "Whoever is chosen would ideally begin before Christmas, following five days of fully paid induction at head office."
  parking   | "Free parking onsite."
}

test "reposts are one vacancy though any other sentence is added or replaced" (
  asides: List<Aside>,
  has_another_job: Bool,
  seed: u32,
) {
  var market = asides.map(aside => banksias("Nurse", [banksia.nurse, aside.text]))
  if has_another_job { market.push(cooks_ad()) }
  expect has_first_together(grouped(market, none, seed), asides.size)
}

table Name   | title: Str {
  registered | "Registered Nurse"
  senior     | "Senior Registered Nurse"
  enrolled   | "Enrolled Nurse"
  nights     | "RN - Night Shift"
}

data Retitled { name: Name, ending: Ending, is_in_dubbo: Bool }

fn in_dubbo(ad: Ad) -> Ad {
  Ad { ..ad, place: ads.Place { state: "NSW", region: "Dubbo" } }
}

test "one job is one vacancy in each place, whatever its titles" (
  work: Work,
  posts: List<Retitled>,
  has_another_job: Bool,
  seed: u32,
) {
  var market = posts.sorted_by(post => post.is_in_dubbo).map(post => {
    (ad, text) = banksias(post.name.title, [post.ending.after(work.duties)])
    teased = Ad { ..ad, teaser: "Join our team" }
    (if post.is_in_dubbo { in_dubbo(teased) } else { teased }, text)
  })

  if has_another_job { market.push(cooks_ad()) }

  found = grouped(market, none, seed)
  expect has_first_together(found, posts.count(post => not post.is_in_dubbo))
  expect found.size == Set.of(posts.map(post => post.is_in_dubbo)).size + Int(has_another_job)
}

test "running a job elsewhere, with any title and a sentence changed, doesn't split its reposts" (
  here: Aside,
  there: Aside,
  name: Name,
  has_another_job: Bool,
) {
  post = banksias("Registered Nurse", [banksia.nurse, here.text])
  (other, text) = banksias(name.title, [banksia.nurse, there.text])
  var market: List<(Ad, Text)> = [post, post, (in_dubbo(other), text)]
  if has_another_job { market.push(cooks_ad()) }
  expect has_first_together(grouped(market, none, 0), 2)
}

// Words that an employer puts in every title.
table Prefix | text: Str {
  nothing    | ""
  care       | "Care"
  aged       | "Aged Care"
  long       | "Residential Aged Care"
}

// The first two are likely duplicates of each other, and so are the last two.
table Role | title: Str      | duties: Str {
  helper   | "Worker"        | banksia.help
  driver   | "Worker Driver" | banksia.driver
  ward     | "Nurse"         | banksia.nurse
  theatre  | "Nurse"         | banksia.theatre
}

// Small markets are the hard ones, since they have the least to show the stock, so all are tried.
test "an employer's jobs are told apart, whatever words their titles share" {
  prefix = each(Prefix.all)
  roles = Role.all.flat_map(role => List.filled(each(0..3), role))
  var market = roles.map(role => {
    banksias("{prefix.text} {role.title}", [role.duties, banksia.first_closing])
  })

  (cook, text) = banksias("{prefix.text} Home Cook", [banksia.cook])
  market.push((each(cook, in_dubbo(cook)), text))

  positions = List.filled_by(roles.size, at => Int(at))
  var expected = positions.group_by(at => roles[at]).values()
  expected.push([roles.size])
  expect grouped(market, none, 0).sorted() == expected
}

test "stock that one advertiser's ads show joins no two ads, but for another's plain repost" {
  advertisers: [Str] = ["Banksia", "Hunt", "Medistaff"]
  duties: [Str] = ["", banksia.nurse, banksia.theatre, banksia.help]
  (first, second) = (each(duties), each(duties))
  (first_by, second_by) = (each(advertisers), each(advertisers))
  market = [
    (sample("", "Nurse", first_by), "{banksia.about}\n{first}"),
    (sample("", "Nurse", second_by), "{second}\n{banksia.about}"),
    cooks_ad(),
    cooks_ad(),
    each(banksias("Driver", [banksia.driver]), banksias("Cook", [banksia.driver])),
  ]
  is_agencys_repost =
    first == "" and second == "" and first_by == second_by and first_by != "Banksia"
  expected: List<Int> = if is_agencys_repost { [0, 1] } else { [0] }
  expect (first == second and first != "") or grouped(market, none, 0).has(expected)
}

// ## Plain reposts

table Passage | text: Str {
  about       | banksia.about
  ward        | banksia.nurse
  helping     | banksia.help
  pitch       | banksia.first_pitch
  other_pitch | banksia.second_pitch
}

fn text_of(passages: [Passage]) -> Text { passages.map(passage => passage.text).join("\n") }

table Agency | title: Str {
  hunt       | "Carer"
  medistaff  | "Nurse"
}

data AgencyAd { by: Agency, passages: List<Passage> }

type AgencyAds = List<AgencyAd> where it.size <= 6

test "a plain repost continues its vacancy, whatever other advertisers' ads say" (
  work: Work,
  endings: (Ending, Ending),
  others: AgencyAds,
  has_another_job: Bool,
  min_similarity: Threshold,
  seed: u32,
) {
  var market = [endings.0, endings.1].map(ending => banksias("Carer", [ending.after(work.duties)]))
  if has_another_job { market.push(cooks_ad()) }
  for other in others {
    text = "{text_of(other.passages)}\n{work.duties}"
    market.push((sample("", other.by.title, other.by.name), text))
  }

  expect grouped(market, none, seed, min_similarity).any(own => own.has(0) and own.has(1))
}

// Ways to write a notice, each with two values for the detail that goes in place of the #.
table Form | text: Str                       | details: [Str; 2] {
  short    | "Ref. #"                        | ["48211", "REQ49027"]
  numbered | "Job No. #"                     | ["48211", "49027"]
  both     | "Please quote reference no. #." | ["48211", "49027"]
  labelled | "Reference: #"                  | ["48211", "49027"]
  closing  | "Closing date: #"               | ["15 November 2026", "Fri. 4 Dec. 2026"]
  month    | "Closes #."                     | ["Nov. 15", "8 Jan. at 5pm"]
  hour     | "Applications close at #."      | ["5 p.m. on 15 November", "9 a.m. Friday 4 December"]
  due      | "Applications are due by #."    | ["15 November", "4 December"]
  doctor   | "Contact: #."                   | ["Dr. Priya Raman", "Mr. Tom Nguyen"]
  accented | "Ask for #."                    | ["Émile", "Özge"]
}

test "a plain repost may change a notice, however that's abbreviated, spaced or laid out" {
  form = each(Form.all)
  (space, after_label) = (each(" ", "\u{a0}", "\t"), each(": ", ":\n", ":\r\n\r\n"))
  is_first = each(true, false)
  notices = [form.details[0], form.details[1]].map(detail => form.text.replace("#", detail))
  posts = [(notices[0], " "), (notices[1], space)].map(((notice, gap)) => {
    written = notice.replace(": ", after_label).replace(" ", gap)
    job = if is_first { "{written}\n{banksia.help}" } else { "{banksia.help}{gap}{written}" }
    banksias("Carer", [job])
  })

  // These make the duties look like stock, so that only a plain repost can match.
  agencys = [banksia.nurse, banksia.theatre].map(more => {
    (sample("", "Nurse", "Hunt"), "{banksia.help}\n{more}")
  })

  expect grouped(posts + agencys + [cooks_ad()], none, 0).has([0, 1])
}

// Puts a line break or a space after each line, by the next bit of `breaks`.
fn laid_out(text: Str, breaks: u16) -> Text {
  var laid = ""
  for at, line in text.lines() {
    laid.add(line)
    laid.add(if (Int(breaks) >> at) % 2 == 1 { "\n" } else { " " })
  }

  laid
}

// Two posts of one text, and two other jobs that show its stock. That has a heading and a bullet,
// which are shorter than a run.
fn posts_laid_out(
  before: Str,
  after: Str,
  breaks: (u16, u16, u16),
  second_title: Str = "Carer",
) -> List<(Ad, Text)> {
  stock = "About us\n{banksia.about}\nFree parking"
  text = "{before}\n{stock}\n{after}".trim()
  [
    (sample("", "Carer"), laid_out(text, breaks.0)),
    (sample("", second_title), laid_out(text, breaks.1)),
    (sample("", "Cook"), "{laid_out(stock, breaks.2)}\n{banksia.cook}"),
    (sample("", "Driver"), "{laid_out(stock, breaks.2)}\n{banksia.driver}"),
  ]
}

test "however its lines break, a plain repost with any duties continues its vacancy" (
  breaks: (u16, u16, u16),
  seed: u32,
) {
  duties = each("Nights.", banksia.help, banksia.nurse)
  (before, after) = each((duties, ""), ("", duties))
  expect grouped(posts_laid_out(before, after, breaks), none, seed).has([0, 1])
}

test "however its lines break, a plain repost of its own stock is compared like any other ad" (
  breaks: (u16, u16, u16),
  seed: u32,
) {
  expect grouped(posts_laid_out("", "", breaks), none, seed)
    == grouped(posts_laid_out("", "", breaks, "Senior Carer"), none, seed)
}

test "however their lines break, ads that are nothing but their own stock stay apart" (
  breaks: (u16, u16, u16),
  min_similarity: Threshold,
  seed: u32,
) {
  market = posts_laid_out("", "", breaks, each("Carer", "Senior Carer"))
  expect grouped(market, none, seed, min_similarity).size == 4
}

table Post | title: Str     | advertiser: Str {
  repost   | "Carer"        | "Banksia"
  retitled | "Senior Carer" | "Banksia"
  copied   | "Carer"        | "Hunt"
}

test "however their lines break, two ads with a few sentences of duties match just if those do" (
  breaks: (u16, u16),
  post: Post,
  seed: u32,
) {
  jobs: [Str] = [banksia.nurse, banksia.theatre, banksia.driver]
  (first, second) = (each(jobs), each(jobs))
  edited = second.replace("forty", "fifty").replace("Friday", "Sunday").replace("bus", "van")
  market = [
    (sample("", "Carer", "Banksia"), laid_out("{banksia.about}\n{first}", breaks.0)),
    (sample("", post.title, post.advertiser), laid_out("{edited}\n{banksia.about}", breaks.1)),
    cooks_ad(),
    banksias("Baker", [baking]),
  ]
  expect grouped(market, none, seed).has([0, 1]) == (first == second)
}

test "a repost matches though each ad runs a different sentence of its duties into the stock" {
  (about, duties) = (banksia.about.replace("\n", " "), banksia.theatre)
  market = [
    (sample("", "Carer", "Banksia"), "{about} {duties}"),
    (sample("", "Senior Carer", "Banksia"), "{duties} {about}"),
    cooks_ad(),
    banksias("Baker", [baking]),
  ]
  expect grouped(market, none, 0).has([0, 1])
}

test "a repost matches though each ad runs a different part of the stock into its duties" {
  (about, duties) = (banksia.about.lines(), banksia.nurse.replace("\n", " "))
  market = [
    (sample("", "Carer", "Banksia"), "{about[0]}\n{about[1]} {about[2]} {duties}"),
    (sample("", "Carer", "Banksia"), "{duties} {about[0]}\n{about[1]} {about[2]}"),
    cooks_ad(),
    banksias("Baker", [baking]),
  ]
  expect grouped(market, none, 0).has([0, 1])
}

test "a template doesn't join two brief jobs by the words that were filled in" (breaks: u16) {
  template = """
    We are looking for a ROLE to join our Bondi team.
    {banksia.about}
    As our ROLE you will be supported by a friendly and experienced manager.
    This is a great chance for a ROLE with a caring nature.
    """.replace("\n", " ")
  jobs: [(Str, Str)] = [
    ("Personal Care Worker", banksia.help),
    ("Personal Care Worker", "Take residents to their appointments."),
    ("Cook", banksia.cook),
    ("Driver", banksia.driver),
  ]
  market = jobs.map(((title, duties)) => {
    (sample("", title), laid_out("{template.replace("ROLE", title)}\n{duties}", breaks))
  })

  expect grouped(market, none, 0).size == 4
}

// One heading comes before a contact, which makes it a notice if they're on one line.
const stock_with_headings = """
  About us
  Banksia Care has looked after older Australians since 1952.
  Why join us
  Free parking
  Paid leave
  How to apply
  Email your resume to jobs@banksia.example.
  Everyone is welcome
  """

test "stock joins nothing, though its lines break differently in every ad" (
  breaks: [u8; 4],
  has_own_duties: Bool,
  min_similarity: Threshold,
  seed: u32,
) {
  jobs: [(Str, Str)] = [
    ("Carer", if has_own_duties { "Mop the floors." } else { "" }),
    (each("Carer", "Senior Carer"), if has_own_duties { "Fold clean linen." } else { "" }),
    ("Cook", banksia.cook),
    ("Driver", banksia.driver),
  ]
  market = List.filled_by(4, at => {
    (sample("", jobs[at].0), "{jobs[at].1}\n{laid_out(stock_with_headings, breaks[at])}")
  })

  expect grouped(market, none, seed, min_similarity).size == 4
}

test "a heading is stock though only one of the ads that show it has it on a line of its own" {
  market = [
    (sample("", "Carer"), "About us\n{banksia.about}"),
    (sample("", "Senior Carer"), "About us\n{banksia.about}"),
    (sample("", "Cook"), "About us\n{banksia.about}\n{banksia.cook}"),
    (sample("", "Driver"), "About us {banksia.about}\n{banksia.driver}"),
  ]
  expect grouped(market, none, 0).size == 4
}

test "a short sentence is stock though the ads that show it have it after their duties" {
  market = [
    banksias("Carer", ["Apply now!"]),
    banksias(each("Carer", "Senior Carer"), ["Apply now!"]),
    banksias("Cook", ["{banksia.cook}{each(" ", "\n")}Apply now!"]),
    banksias("Driver", ["{banksia.driver} Apply now!"]),
  ]
  expect grouped(market, none, 0).size == 4
}

test "stock doesn't join two ads because their lines break in other places than it was seen with" {
  breaks: (u16, u16, u16) = each((5, 0, 0), (0, 0, 31))
  expect grouped(posts_laid_out("", "", breaks), none, 0).size == 4
}

type Style = written | upper | lower | unpunctuated

fn Style.of(self, text: Str) -> Text {
  match self {
    :written => text
    :upper => text.upper_ascii()
    :lower => text.lower_ascii()
    :unpunctuated => text.replace(".", "").replace(",", "")
  }
}

// In capitals, the first of these lines looks like a contact. So does all of the second without its
// full stops, and in lower case the third doesn't. The stock has a comma in "$15,900".
test "a plain repost continues its vacancy, whatever its case and punctuation" {
  line = each(
    "Answer the phone and greet our visitors. Sort the mail.",
    "Mop the floors. Call Priya on 9555 0101. Empty the bins.",
    Contact.mei.text,
  )
  job = "{banksia.about}\n{line}\n{banksia.help}"
  posts = [banksia.first_closing, banksia.second_closing].map(closing => {
    (sample("", "Carer", "Banksia"), each(Style.all).of("{job}\n{closing}"))
  })

  agencys =
    [banksia.nurse, banksia.theatre].map(more => { (sample("", "Nurse", "Hunt"), "{job}\n{more}") })

  expect grouped(posts + agencys + [cooks_ad()], none, 0, 100).has([0, 1])
}

test "an advertiser's own stock doesn't join its ad to a copy with other case or punctuation" {
  (ad, text) = banksias("Carer", [])
  market = [
    (ad, text),
    (ad, each(Style.all).of(text)),
    cooks_ad(),
    banksias("Driver", [banksia.driver]),
  ]
  expect grouped(market, none, 0, 1).size == 4
}
