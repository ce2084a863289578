import sim { Sim }
import ./layout
import ./letter { tokens_of }
import ./notebook { Lesson }
import ./phrases { Day }
import ./scrap { scraps_in }

fn marked(said: Str, pad: Str) -> List<Text> {
  mark(tokens_of(said), scraps_in(pad), Notebook()).map(entry => match entry {
    :right(token, _) => token.word
    :misread(it) => "{it.typed} for {it.token.word}, try {it.shortest else "nothing"}"
    :missed(token) => "missed {token.word}"
    :extra(_, typed) => "extra {typed}"
  })
}

expect marked("Dear customer", "dear cust") == ["dear", "custard for customer, try csor"]

expect marked("Dear old customer", "dear cstmr qzx")
  == ["dear", "missed old", "customer", "extra qzx"]

// "t" could be for either word, and she types "the", so it counts as that one.
expect marked("to the", "t") == ["missed to", "the"]

test "what she types doesn't depend on what was dictated" (scraps: List<Scrap>, seed: Int) {
  page = mark(letter.compose(seed, :monday), scraps, Notebook())
  expect page.filter_map(entry => entry.typed()) == scraps.map(scrap => type_up(scrap, Notebook()))
}

// These are few and alike, so that a drawn pad is full of ties, repeats and near misses.
table Said | word: Text {
  to       | "to"
  the      | "the"
  that     | "that"
  you      | "you"
  your     | "your"
}

table Written | scrap: Text {
  t           | "t"
  tt          | "tt"
  to          | "to"
  tq          | "tq"
  y           | "y"
  yr          | "yr"
  u           | "u"
}

type ShortSpeech = List<Said> where it.size <= 5
type ShortPad = List<Written> where it.size <= 5
data Taught { scrap: Written, word: Said }

// The word and the scrap at one place on the page.
data Place { word: Text?, scrap: Text? }

// Every way to pair them in order. Those that give a scrap to an earlier word are listed first.
fn all_pairings(words: [Text], scraps: [Text]) -> List<List<Place>> {
  if words.is_empty() and scraps.is_empty() { return [[]] }
  var found = List<List<Place>>()
  for (word_count, scrap_count) in [(1, 1), (0, 1), (1, 0)] {
    if words.size < word_count or scraps.size < scrap_count { continue }
    first = Place { word: words[..word_count].first(), scrap: scraps[..scrap_count].first() }
    for rest in all_pairings(words[word_count..], scraps[scrap_count..]) {
      found.push([first] + rest)
    }
  }

  found
}

fn has_in_order(word: Str, letters: Str) -> Bool {
  var rest = word
  for letter in letters.bytes {
    at = rest.bytes.find(letter) else return false
    rest = rest[at + 1..]
  }

  true
}

fn points_for(place: Place, notebook: Notebook) -> Int {
  (some(word), some(scrap)) = (place.word, place.scrap) else return 0
  if type_up(scrap, notebook) == word { return 9 }
  if scrap[0] != word[0] { return 2 }
  if has_in_order(word, scrap) { 8 } else { 4 }
}

test "it agrees with trying every pairing" (
  said: ShortSpeech,
  pad: ShortPad,
  taught: List<Taught>,
) {
  var notebook = Notebook()
  for it in taught {
    _ = notebook.teach(Lesson { scrap: it.scrap.scrap, word: it.word.word })
  }

  (words, scraps) = (said.map(it => it.word), pad.map(it => it.scrap))

  pairings = all_pairings(words, scraps)
  totals = pairings.map(places => places.sum(place => points_for(place, notebook)))
  best = totals.find_where(total => total == totals.max()) else panic("there's always a pairing")

  page = mark(tokens_of(words.join(" ")), scraps_in(scraps.join(" ")), notebook)
  expect page.map(entry => Place { word: entry.token()?.word, scrap: entry.scrap() })
    == pairings[best]
}

test "with a scrap for each word of a letter, every misreading is shown" (seed: Int, day: Day) {
  tokens = letter.compose(seed, day)
  scraps = scraps_in(tokens.map(token => cut_at_random(token.word)).join(" "))

  var misread = List<(Text, Text)>()
  for at, token in tokens {
    if type_up(scraps[at], Notebook()) != token.word { misread.push((token.word, scraps[at])) }
  }

  page = mark(tokens, scraps, Notebook())
  expect page.size == tokens.size
  expect layout.misreadings(page).map(it => (Text(it.token.word), Text(it.scrap))) == misread
}

// Keeps the first letter, and about two in three of the others.
fn cut_at_random(word: Str) -> Text {
  var scrap = Text(word[..1])
  for at in 1..word.size {
    if Sim.below(3) > 0 { scrap.add(word[at..at + 1]) }
  }

  scrap
}
