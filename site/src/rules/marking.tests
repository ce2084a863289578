import ./letter { tokens_of }
import ./scrap { scraps_in }

fn marked(said: Str, pad: Str) -> List<Text> {
  mark(tokens_of(said), scraps_in(pad), Notebook()).map(entry => match entry {
    :right(token, _) => token.word
    :misread(it) => "{it.typed} for {it.token.word}, try {it.shortest else "nothing"}"
    :missed(token) => "missed {token.word}"
    :stray(_, typed) => "stray {typed}"
  })
}

expect marked("Dear customer", "dear cust") == ["dear", "custard for customer, try csor"]

expect marked("Dear old customer", "dear cstmr qzx")
  == ["dear", "missed old", "customer", "stray qzx"]

// "t" could be for either word, and she types "the", so it counts as that one.
expect marked("to the", "t") == ["missed to", "the"]

test "what she types doesn't depend on what was dictated" (scraps: List<Scrap>, seed: Int) {
  page = mark(letter.compose(seed, :monday), scraps, Notebook())
  expect page.filter_map(entry => entry.typed()) == scraps.map(scrap => type_up(scrap, Notebook()))
}
