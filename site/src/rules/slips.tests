import ./notebook { Lesson }

fn listed(written: [(Text, Text)], notebook: Notebook) -> List<Text> {
  slips_in(written.map(((scrap, word)) => Jotting { word, scrap }), notebook)
    .map(slip => "{slip.jotting.word} {slip.jotting.scrap} {slip.typed} {slip.times} {slip.cents}")
}

expect listed([], Notebook()) == []

test "slips that cost the same go by word and then scrap, and a long scrap costs the bare wage" {
  written: List<(Text, Text)> = [
    ("qzxq", "we"), ("zq", "our"), ("t", "the"), ("qz", "our"), ("w", "we"), ("qzxq", "we"),
  ]
  expect listed(written, Notebook())
    == ["we qzxq qzxq 2 4", "our qz qz 1 3", "our zq zq 1 3", "we w was 1 3"]
}

test "a lesson can mend one slip and make another" {
  var notebook = Notebook()
  _ = notebook.teach(Lesson { scrap: "t", word: "that" })
  expect listed([("t", "the"), ("t", "that")], notebook) == ["the t that 1 4"]
}
