import ./ledger { Jotting }
import ./samples { notebook_of }

test "a word that comes twice, or that no scrap can give, doesn't take one of the ten places" {
  slips = scrap.scraps_in("we a we our dear that the for you with your please order").map(word => {
    Slip { jotting: Jotting { word, scrap: "q" }, typed: "", times: 1, cents: 2 }
  })

  expect words_to_drill(slips, notebook_of([("a", "accounts")]))
    == scrap.scraps_in("we our dear that the for you with your please")
}

test "a scrap has to work, and be shorter than its word unless nothing shorter works" {
  notebook = notebook_of([("ourr", "our"), ("a", "accounts"), ("aa", "a"), ("aaa", "a")])
  (written, word, is_done) = each(
    ("captan", "captain", true),
    ("captain", "captain", false),
    ("cptn", "captain", false),
    ("our", "our", true),
    ("ourr", "our", false),
    ("aa", "a", true),
    ("aaa", "a", false),
  )
  expect is_good_enough(written, word, notebook) == is_done
}

test "a word whose only scrap is used up during the drill doesn't come round again" {
  var drill = Drill(["a", "we"])
  expect drill.answer("a", notebook_of([("a", "accounts")]))?.is_done == false
  expect drill.answer("we", Notebook())?.is_done == true
  expect drill.answer("we", Notebook()) is none and (drill.first_time, drill.done) == (1, 1)
}
