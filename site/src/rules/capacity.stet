// How much a box for scraps holds. The browser's own maxlength would count apostrophes, which could
// then push words off the pad.
import ./scrap { is_apostrophe, without_apostrophes }

// What the box holds once `before` has been edited into `after`. If there isn't room for all that
// was added, the end of the addition is left out.
pub fn fit_edit(before: Str, after: Str, capacity: Int) -> Text {
  head = after.common_prefix(before)
  tail = after[head.size..].common_suffix(before[head.size..])
  var kept = Text(head), spare = capacity - without_apostrophes(head + tail).char_count()
  for c in after[head.size..after.size - tail.size].chars {
    if not is_apostrophe(c) { spare -= 1 }
    if spare < 0 { break }
    kept.push_char(c)
  }

  kept + tail
}
