import ./notebook { Lesson }

test "a private abbreviation beats her guess, and needn't look like its word" {
  var notebook = Notebook()
  expect type_up("cust", notebook) == "custard"
  _ = notebook.teach(Lesson { scrap: "cust", word: "customer" })
  _ = notebook.teach(Lesson { scrap: "z", word: "trombones" })
  expect type_up("cust", notebook) == "customer"
  expect type_up("z", notebook) == "trombones"

  // A lesson is for that very scrap, and doesn't sway her guess at any other.
  expect type_up("cus", notebook) == type_up("cus", Notebook())
}

expect expand("qzx", Notebook()) is none
expect type_up("qzx", Notebook()) == "qzx"
