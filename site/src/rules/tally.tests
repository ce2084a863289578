import ./letter { tokens_of }
import ./marking { mark }
import ./notebook { Lesson, Notebook }
import ./scrap { scraps_in }

test "right words are paid for, with a bonus for each letter that they left out" {
  var notebook = Notebook()
  _ = notebook.teach(Lesson { scrap: "sirrah", word: "sir" })
  said = tokens_of("Dear Sir, the customer is always right")
  total = tally(mark(said, scraps_in("dear sirrah t cust alw right qq"), notebook))

  // "t" saves two letters and "alw" three. "cust" is misread, so it saves none.
  expect total == Tally { right: 5, misread: 1, missed: 1, extra: 1, letters_saved: 5 }
  expect (total.words(), total.cents()) == (7, 15)
}

fn grade_for(right: Int, extra: Int = 0) -> Grade {
  Tally { right, misread: 100 - right, missed: 0, extra, letters_saved: 0 }.grade()
}

expect grade_for(100) == :framed and grade_for(100, extra: 1) == :signed
expect grade_for(99) == :signed and grade_for(85) == :signed
expect grade_for(84) == :sent_anyway and grade_for(60) == :sent_anyway
expect grade_for(59) == :retype and grade_for(30) == :retype
expect grade_for(29) == :burn and tally([]).grade() == :burn

expect [0, 7, 1205].map(cents => dollars(cents)) == ["$0.00", "$0.07", "$12.05"]
