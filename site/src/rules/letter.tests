import ./marking { Entry, mark }
import ./notebook { Notebook }
import ./scrap { scraps_in }
import ./vocabulary { guess, vocabulary }

fn text_of(tokens: [Token]) -> Text {
  tokens.map(token => token.text() + if token.ends_paragraph { "\n" } else { " " }).join("")
}

test "tokens keep a letter's capitals, punctuation and paragraphs" {
  tokens = tokens_of("Dear Sir,\nNo. Yes, I think.")
  expect tokens.map(token => token.word) == ["dear", "sir", "no", "yes", "i", "think"]
  expect text_of(tokens) == "Dear Sir,\nNo. Yes, I think.\n"
}

test "a letter greets the week's client, and has four paragraphs" (seed: Int, day: Day) {
  tokens = compose(seed, day)
  expect text_of(tokens).starts_with("Dear {cast_for(seed).client},\n")
  expect tokens.count(token => token.ends_paragraph) == 4
  expect 25 <= tokens.size <= 60
}

test "a letter names only the week's goods and staff" (seed: Int, day: Day) {
  cast = cast_for(seed)
  for token in compose(seed, day) {
    if phrases.goods.has(token.word) { expect token.word == cast.goods }
    if phrases.staff.has(token.word) { expect token.word == cast.staff }
  }
}

test "a letter that's written in full is right from start to finish" (seed: Int, day: Day) {
  tokens = compose(seed, day)
  page = mark(tokens, scraps_in(text_of(tokens)), Notebook())
  expect page == tokens.map(token => Entry.right(token, token.word))
}

test "different weeks have different letters" {
  letters = Set.of(List.filled_by(20, seed => text_of(compose(seed, :monday))))
  expect letters.size == 20
}

// A word can be hidden by a commoner one that contains it, as "an" is by "and". No letter may have
// such a word, so a player who could type fast enough would always get a perfect page.
test "every word that the boss can say comes out right when it's written in full" {
  var all = phrases.goods + phrases.clients + phrases.staff + phrases.sign_offs + ["Dear"]
  for day in Day.all {
    script = phrases.script_for(day)
    all += script.openings + script.middles + script.closings
  }

  words = Set.of(scraps_in(all.join(" ")))
  var hidden = List<Text>()
  for word in words {
    if guess(word, vocabulary) != word { hidden.push(word) }
  }

  expect hidden == []
}

// README.md's example relies on this.
test "a lone dr is set against the opening Dear of any letter" (seed: Int, day: Day) {
  expect mark(compose(seed, day), scraps_in("dr"), Notebook())[0].typed() == "door"
}
