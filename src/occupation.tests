import ./samples { day, sample }
import ./weeks { Period, Status }

fn finds(wanted: Str, title: Str) -> Bool { Occupation.of(wanted).covers(sample("a", title)) }

test finds {
  "nurse", "Nurse/Midwife"                   => true
  "nurse", "Nurses Wanted"                   => false
  "nurse", "Nursery Hand"                    => false
  "nurse", ""                                => false
  "Registered, NURSE!", "Nurse - Registered" => true
  "registered nurse", "Enrolled Nurse"       => false
  "nurse nurse", "Nurse"                     => true
  "casual nurse", "Nurse"                    => false
  "grade 2", "Clerk, Grade 12"               => false
  "CAFE\u{301}", "Café Manager"              => true
  "", ""                                     => true
}

// The status in each of three weeks of a vacancy with an RN's and a nurse's ad, posted on these
// days.
fn nurses_weeks(rn: Int, nurse: Int) -> List<Status> {
  whole = Vacancy { ads: [sample("a", "RN", posted: rn), sample("b", "Nurse", posted: nurse)] }
  part = Occupation.of("nurse").part_of(whole)
  [0, 7, 14].map(monday => part.status(Period { first: day(monday), last: day(monday + 6) }))
}

test nurses_weeks {
  14, 0  => [:new, :unlisted, :unlisted]
  0, 0   => [:new, :unlisted, :unlisted]
  0, 6   => [:new, :continuing, :unlisted]
  6, 7   => [:unlisted, :continuing, :unlisted]
  -1, 14 => [:unlisted, :unlisted, :continuing]
}
