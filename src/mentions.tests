fn named(description: Str) -> List<Text> {
  Names.of(Set.of<Text>(["", "acme", "acmefoods", "hunt"])).found_in(description)
}

test named {
  "Join ACME's bakers. Acme is hiring." => ["acme"]
  "Hunt, for Acme Foods Pty Ltd"        => ["hunt", "acme", "acmefoods"]
  "In the Hunter Valley"                => []
  ""                                    => []
}
