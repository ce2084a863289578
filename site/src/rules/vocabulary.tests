import ./scrap { is_spelling }

expect guess("ct", ["act", "cart", "cat"]) == "cart"
expect guess("cat", ["cart", "cat"]) == "cart"  // Even a whole word loses to a commoner one.
expect guess("tc", ["act", "cart", "cat"]) is none

expect guess("t", vocabulary) == "the"
expect guess("cust", vocabulary) == "custard"
expect guess("cstm", vocabulary) == "christmas"
expect guess("cstmr", vocabulary) == "customer"

test "the built-in words are in lowercase, and none is listed twice" {
  expect vocabulary.size > 2500
  expect vocabulary.all(word => is_spelling(word))
  expect Set.of(vocabulary).size == vocabulary.size
}
