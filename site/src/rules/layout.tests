import ./letter { tokens_of }
import ./marking { mark }
import ./notebook { Notebook }
import ./scrap { scraps_in }

fn page_for(pad: Str) -> List<Entry> {
  mark(tokens_of("Dear Captain,\nI want your custom.\nYours,"), scraps_in(pad), Notebook())
}

expect plain_text(page_for("dear cptn i want yr cust yours"))
  == "Dear Constipation,\n\nI want your custard.\n\nYours,"

// Missed words leave no gap, and scraps after the last word still get onto the page.
expect plain_text(page_for("want custom yours qzx")) == "want custom.\n\nYours,\n\nqzx"
expect plain_text(page_for("")) == ""

expect worst_howler(page_for("dear cptn i want yr cust"))?.typed == "constipation"
expect worst_howler(page_for("dear cqqqqqqqqqq i want yr cust"))?.typed == "custard"
expect worst_howler(page_for("dear captain")) is none

// The claims cover the copied words, and this covers what goes between them.
test "copied words have a space between them, or a blank line after a paragraph" (
  places: List<(Bool, Bool)>,
) {
  var entries = List<Entry>(), expected = "", gap = ""
  for (is_typed, ends_paragraph) in places {
    token = Token { word: "sir", ends_paragraph }
    entries.push(if is_typed { :right(token, "sr") } else { :missed(token) })
    if is_typed {
      expected.add(gap + "sir")
      gap = " "
    }

    if ends_paragraph and expected != "" { gap = "\n\n" }
  }

  expect plain_text(entries) == expected
}
