import ./ads { Place }
import ./samples { sample }

fn fit(a: Ad, b: Ad, gap: Gap = 30) -> Bool {
  answer = Summary.of(a).fits(Summary.of(b), gap)
  expect Summary.of(b).fits(Summary.of(a), gap) == answer
  answer
}

// The first ad's last day is day 6.
fn fits_repost(posted: Int, gap: Gap) -> Bool { fit(sample("a"), sample("b", posted: posted), gap) }

test fits_repost {
  0, 0   => true
  6, 0   => true
  7, 0   => false
  36, 30 => true
  37, 30 => false
}

test "an ad with no end overlaps all later ones" {
  expect fit(Ad { ..sample("a"), closes: none }, sample("b", posted: 9_000))
  expect not fit(Ad { ..sample("a", posted: 37), closes: none }, sample("b"))
}

fn fits_st_kilda(state: Text, region: Text, suburb: Text?) -> Bool {
  st_kilda = Place { state: "VIC", region: "Melbourne", suburb: "St Kilda" }
  fit(
    Ad { ..sample("a"), place: st_kilda },
    Ad { ..sample("b"), place: Place { state, region, suburb } },
  )
}

test fits_st_kilda {
  "VIC", "MELBOURNE", "St. Kilda" => true
  "VIC", "Melbourne", none        => true
  "VIC", "Melbourne", " "         => true
  "VIC", "Melbourne", "Richmond"  => false
  "VIC", "Geelong", none          => false
  "SA", "Melbourne", "St Kilda"   => false
}

fn fits_100_to_200(pay: Pay?) -> Bool {
  fit(Ad { ..sample("a"), pay: Pay { low: 100, high: 200 } }, Ad { ..sample("b"), pay })
}

test fits_100_to_200 {
  none                        => true
  Pay { low: 150, high: 150 } => true
  Pay { low: 220, high: 300 } => true
  Pay { low: 221, high: 300 } => false
  Pay { low: 50, high: 91 }   => true
  Pay { low: 50, high: 90 }   => false
}

test advertiser_key {
  "ACME Pty. Ltd." => "acme"
  "Acme Foods"     => "acmefoods"
}
