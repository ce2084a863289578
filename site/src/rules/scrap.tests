expect fits("cstmr", "customer")
expect fits("customer", "customer")
expect fits("c", "customer")

// The first letter has to be the same, the rest have to be in order, and each is used only once.
expect not fits("stmr", "customer")
expect not fits("cmts", "customer")
expect not fits("cuss", "customer")
expect not fits("", "customer")

expect scraps_in("Dr  sr,\nthnk u.") == ["dr", "sr", "thnk", "u"]
expect scraps_in("a1b—c") == ["a", "b", "c"]
expect scraps_in(" 42 ?! ").is_empty()

test "scraps that are written with spaces between them read back the same" (scraps: List<Scrap>) {
  expect scraps_in(scraps.join(" ")) == scraps
}

expect finished_scraps_in("dr sR") == ["dr"]
expect finished_scraps_in("dr sr,") == ["dr", "sr"]

// The dash and the double quote differ from a curly apostrophe only in their last byte.
table Key  | text: Str | is_apostrophe: Bool {
  letter   | "d"       | false
  capital  | "R"       | false
  space    | " "       | false
  dash     | "—"       | false
  quote    | "”"       | false
  backtick | "`"       | false
  straight | "'"       | true
  opening  | "‘"       | true
  closing  | "’"       | true
}

test "a pad reads the same with its apostrophes and without, even half written" (keys: List<Key>) {
  pad = keys.map(it => Text(it.text)).join("")
  bare = keys.filter(it => not it.is_apostrophe).map(it => Text(it.text)).join("")
  expect scraps_in(pad) == scraps_in(bare)
  expect finished_scraps_in(pad) == finished_scraps_in(bare)
}
