expect fit_edit("ab", "ab'c’de", 3) == "ab'c’"
expect fit_edit("a'b", "", 3) == ""

// Writing in the middle of a full box doesn't push anything off its end.
expect fit_edit("ab", "axyb", 3) == "axb"
expect fit_edit("abc", "axbc", 3) == "abc"
expect fit_edit("abc", "a‘bc", 3) == "a‘bc"

test "an edit that fits is kept whole, and any other just fills the box" (
  before: Text,
  after: Text,
  spare: u8,
) {
  capacity = without_apostrophes(before).char_count() + spare % 4
  kept = fit_edit(before, after, capacity)
  if without_apostrophes(after).char_count() <= capacity {
    expect kept == after
  } else {
    expect without_apostrophes(kept).char_count() == capacity
  }
}
