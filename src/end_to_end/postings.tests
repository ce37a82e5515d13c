// Ads with their descriptions, for the fake services to list.
import ../ads { Ad }
import ../banksia { about, cook, driver, help, nurse }
import ../samples { sample }
import ./fake_services { Services, on_partner }

const employer = "Banksia Care"

// An ad on the board, in Sydney, that's up for two weeks. Day 0 is Monday 2 November.
pub fn posted_on(
  day: Int,
  id: Str,
  title: Str,
  lines: [Str],
  advertiser: Str = employer,
) -> (Ad, Text) {
  (Ad { ..sample(id, title, advertiser, day), closes: samples.day(day + 13) }, lines.join("\n"))
}

// It's posted in the first week of November.
pub fn early(id: Str, title: Str, lines: [Str], advertiser: Str = employer) -> (Ad, Text) {
  posted_on(0, id, title, lines, advertiser)
}

// It's posted in the fourth week, eight days after an early ad closes.
pub fn late(id: Str, title: Str, lines: [Str], advertiser: Str = employer) -> (Ad, Text) {
  posted_on(21, id, title, lines, advertiser)
}

pub fn cooks_ad() -> (Ad, Text) { early("x", "Cook", [about, cook]) }

pub fn drivers_ad() -> (Ad, Text) { early("z", "Driver", [about, driver]) }

pub fn nurses_ads(second_id: Str = "b") -> List<(Ad, Text)> {
  [
    early("a", "Registered Nurse", [about, nurse]),
    late(second_id, "Registered Nurse", [about, nurse]),
  ]
}

// Two brief jobs, which only another of Banksia's ads can tell apart.
pub fn carers_ads() -> List<(Ad, Text)> {
  [
    early("a", "Care Worker", [about, help]),
    late("b", "Care Worker", [about, "Drive clients to the shops and to appointments."]),
  ]
}

pub fn banksias_three() -> Services { Services { ads: nurses_ads() + [cooks_ad()] } }

// The two latest ads for other jobs, y and z, have been withdrawn.
pub fn with_withdrawn_samples() -> Services {
  latest = [posted_on(14, "y", "Driver", [about]), posted_on(14, "z", "Payroll Officer", [about])]
  Services { ads: carers_ads() + [cooks_ad()] + latest, withdrawn: ["y", "z"] }
}

pub data Posting { title: u8, advertiser: u8, posted: u8, is_withdrawn: Bool }

pub data Post { kind: Posting, days_up: i8?, is_on_partner: Bool }

pub type Posts = List<Post> where it.size <= 8

pub fn services_of(posts: [Post]) -> Services {
  var services = Services { ads: [] }
  duties: [Str] = [nurse, help, cook]
  for at, post in posts {
    (kind, posted) = (post.kind, post.kind.posted % 40)
    var ad = sample("{at}", "Job{kind.title % 3}", "Employer{kind.advertiser % 2}", posted)
    if post.is_on_partner { ad = on_partner(ad) }
    ad.closes = post.days_up.map(days => samples.day(Int(posted) + max(Int(days) % 20, 0)))
    if post.days_up is some(days) { services.state_closing(ad, Int(posted) + Int(days) % 20) }
    if kind.is_withdrawn { services.withdrawn.push("{at}") }
    services.ads.push((ad, "{about}\n{duties[(Int(kind.title) + at / 4) % 3]}"))
  }

  services
}
