import json
import ./letter { tokens_of }
import ./marking { pairs_for }
import ./notebook { Notebook }
import ./scrap { scraps_in }

fn marked(said: Str, pad: Str) -> List<Pair> {
  pairs_for(tokens_of(said), scraps_in(pad), Notebook())
}

fn listed(ledger: Ledger) -> List<Text> { ledger.jottings().map(it => "{it.scrap} {it.word}") }

test "right and misread scraps are entered, and missed words and extra scraps aren't" {
  var ledger = Ledger()
  ledger.enter(marked("Dear Sir, the customer is right", "dear t cust is right qq"))
  expect listed(ledger) == ["dear dear", "t the", "cust customer", "is is", "right right"]
}

test "an eleventh letter pushes out the first, even if it's blank" {
  var ledger = Ledger()
  ledger.enter(marked("the", "t"))
  ledger.enter(marked("we", "w"))
  for _ in 0..8 { ledger.enter(marked("the", "")) }
  expect listed(ledger) == ["t the", "w we"]
  ledger.enter(marked("the", ""))
  expect listed(ledger) == ["w we"]
}

test "a saved ledger that breaks the rules isn't read" {
  expect json.try_decode<Ledger>(`{"letters":[` + "[],".repeat(9) + "[]]}") is not none
  expect json.try_decode<Ledger>(`{"letters":[` + "[],".repeat(10) + "[]]}") is none
  expect json.try_decode<Ledger>(`{"letters":[[{"word":"you","scrap":"U!"}]]}`) is none
}
