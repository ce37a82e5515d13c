type Relation = alike | neither | unrelated

fn relation(first: Str, second: Str) -> Relation {
  (a, b) = (Title.of(first), Title.of(second))
  if a.is_like(b) { :alike } else if a.is_unrelated_to(b) { :unrelated } else { :neither }
}

test relation {
  "Baker", "URGENT: baker wanted"                     => :alike
  "Nurse, Registered", "Senior Registered Nurse"      => :alike
  "Registered Nurse", "Enrolled Nurse"                => :neither
  "Baker - Immediate Start", "Cook - Immediate Start" => :unrelated
  "Now hiring!", "Start now"                          => :alike
  "Now hiring!", "Baker"                              => :unrelated
}
