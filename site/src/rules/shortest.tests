import ./samples { notebook_of }

expect shortest_scrap("the", Notebook()) == "t"
expect shortest_scrap("thank", Notebook()) == "thak"  // "tak" is "take", and "thk" is "think".
expect shortest_scrap("custard", Notebook()) == "cus"

// A word that she doesn't know can only be taught.
expect shortest_scrap("quux", Notebook()) is none
expect shortest_scrap("quux", notebook_of([("qqq", "quux"), ("qq", "quux")])) == "qq"

// A lesson is only suggested if it's no longer than what she'd guess anyway.
expect shortest_scrap("customer", notebook_of([("k", "customer")])) == "k"
expect shortest_scrap("the", notebook_of([("zz", "the")])) == "t"

// A lesson can use up a word's best scrap, or its only one.
expect shortest_scrap("the", notebook_of([("t", "trombones")])) == "th"
expect shortest_scrap("a", notebook_of([("a", "accounts")])) is none

// Every way to leave letters out of a word, whether or not it keeps the first.
fn cuts_of(word: Str) -> List<Text> {
  var cuts: List<Text> = [""]
  for at in 0..word.size { cuts = cuts + cuts.map(cut => cut + word[at..at + 1]) }
  cuts
}

test "it agrees with trying every cut" {
  word: Word = each("thank", "order", "invoice", "balance", "we", "truly")
  notebook = notebook_of([("or", "oranges"), ("inc", "invoice"), ("w", "warehouse")])
  tries = cuts_of(word) + notebook.lessons.map(lesson => lesson.scrap)
  sizes = tries.filter(scrap => expand(scrap, notebook) == word).map(scrap => scrap.size)
  expect shortest_scrap(word, notebook)?.size == sizes.min()
}
