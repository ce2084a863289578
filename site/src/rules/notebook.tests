import json

test "a scrap keeps its first meaning until it's forgotten" {
  var notebook = Notebook()
  expect notebook.teach(Lesson { scrap: "u", word: "umbrellas" }) is none
  expect notebook.teach(Lesson { scrap: "u", word: "you" }) == :taken("umbrellas")
  expect notebook.meaning("u") == "umbrellas"
  notebook.forget("u")
  expect notebook.meaning("u") is none
  expect notebook.teach(Lesson { scrap: "u", word: "you" }) is none
}

test "a sixth lesson is refused" {
  var notebook = Notebook()
  for scrap in "a b c d e".words() {
    expect notebook.teach(Lesson { scrap: Text(scrap), word: "word" }) is none
  }

  expect notebook.teach(Lesson { scrap: "f", word: "word" }) == :full
}

test "a saved notebook that breaks the rules isn't read" {
  lesson = `{"scrap":"u","word":"you"}`
  expect json.try_decode<Notebook>("\{\"lessons\":[{lesson}]}") is not none
  expect json.try_decode<Notebook>("\{\"lessons\":[{lesson},{lesson}]}") is none
  expect json.try_decode<Notebook>(`{"lessons":[{"scrap":"U!","word":"you"}]}`) is none
}

test "a pin goes with its lesson, and isn't put on another meaning of the scrap" {
  (you, umbrellas) = (Lesson { scrap: "u", word: "you" }, Lesson { scrap: "u", word: "umbrellas" })
  var notebook = Notebook()
  _ = notebook.teach(you)
  notebook.set_pin(you, true)
  expect notebook.is_pinned(you) and not notebook.is_pinned(umbrellas)
  notebook.forget("u")
  _ = notebook.teach(umbrellas)
  notebook.set_pin(you, true)
  expect notebook.pins == []
}
