import test_tabs { css }
import ../helpers { open_week }

with test_tabs

test "she says how many words she knows, and then the commonest six that fit a scrap" {
  tab = open_week()
  expect tab.value("You write") == ""
  expect tab.is_visible("She knows 2,881 words, and thinks that the business ones are rare.")
  tab.type("You write", "dr")
  expect tab.texts(css("output")) == ["door"]
  expect tab.is_visible(
    "“dr” fits 65 words. Commonest first: door, dear, daughter, drink, dark, during…"
  )
}
