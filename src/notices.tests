test is_notice {
  "Applications close Sunday 15 November at midnight" => true
  "CLOSING DATE: 4/12/26"                  => true
  "Apply by 5pm on the last day of the month" => true
  "Quote reference REQ482113."             => true
  "Job ID: a7731"                          => true
  "Contact our clinical manager, Priya Raman" => true
  "Ask for Mei"                            => true
  "Tom is on (02) 9555-0101"               => true
  "Write to jobs@banksia.example"          => true
  "Answer the phone and close the shop each night" => false
  "Work in our Parramatta contact centre"  => false
  "Apply dressings under the eye of an RN" => false
  "Take each call politely and then log it in Xero" => false
  "Earn $80,000 - $90,000 @ head office"   => false
  ""                                       => false
}

test "a notice has at most forty words" {
  expect is_notice("{"and ".repeat(38)}call Mei")
  expect not is_notice("{"and ".repeat(39)}call Mei")
}

test kind_of {
  "Applications close at 5 p.m. on Friday 4 December" => :bare
  "Please quote reference REQ482113."                 => :bare
  "Phone (02) 9555 0101"                              => :bare
  "Close the shop at 9pm"                             => :notice
  "Baker wanted, applications close 4 May"            => :notice
  "Please apply"                                      => :duties
}
