import ./letter { compose, tokens_of }
import ./notebook { Lesson }
import ./phrases { Day }
import ./scrap { scraps_in }

fn paired(said: Str, pad: Str, notebook: Notebook = Notebook()) -> Text {
  pairs = pair_by_likeness(tokens_of(said), scraps_in(pad), notebook)
  pairs.map(pair => "{pair.token()?.word else "_"}={pair.scrap() else "_"}").join(" ")
}

expect paired("", "") == ""
expect paired("Dear Sir", "") == "dear=_ sir=_"
expect paired("", "dr") == "_=dr"

// A skipped word or an extra scrap doesn't disturb the rest.
expect paired("We regret the delay", "w t dly") == "we=w regret=_ the=t delay=dly"
expect paired("We regret it", "w oops rgrt it") == "we=w _=oops regret=rgrt it=it"

// A slip of the fingers still stands for the word in its place.
expect paired("Thank you for it", "thnk u fr it") == "thank=thnk you=u for=fr it=it"
expect paired("We regret the delay", "w tje dly") == "we=w regret=_ the=tje delay=dly"

// A scrap that could be for either of two words goes to the first.
expect paired("the cat the dog", "t") == "the=t cat=_ the=_ dog=_"

test "a private abbreviation is paired with its word" {
  var notebook = Notebook()
  _ = notebook.teach(Lesson { scrap: "z", word: "trombones" })
  expect paired("our trombones", "z", notebook: notebook) == "our=_ trombones=z"
}

test "the player's place is after the last word that has a scrap" {
  tokens = tokens_of("Thank you for the order")
  places = ["", "th", "th fr", "th y fr t ordr more"].map(
    pad => words_covered(tokens, scraps_in(pad), Notebook())
  )
  expect places == [0, 1, 3, 5]
}

test "a letter is all written at its last scrap, and at none before" (seed: Int, day: Day) {
  tokens = compose(seed, day)
  var notebook = Notebook()
  _ = notebook.teach(Lesson { scrap: "zz", word: tokens[tokens.size - 1].word })
  var scraps = scraps_in(tokens.map(token => token.word.first_bytes(2)).join(" "))
  if seed % 2 == 0 { scraps[scraps.size - 1] = "zz" }

  for written in 0..=scraps.size {
    expect is_all_written(tokens, scraps[..written], notebook) == (written == scraps.size)
  }
}
