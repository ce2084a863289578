import test_tabs { css, open_tab }
import ../helpers { open_week }

with test_tabs

test "scraps can be tried on the typist, who gives her reasons" {
  tab = open_tab("/")
  expect tab.texts(css("output")) == ["thank you for your custard"]
  expect tab.is_visible(
    "“cust” fits 5 words. Commonest first: custard, circumstances, custom, customer, customers."
  )

  tab.type("You write", "Cstmrs")
  expect tab.texts(css("output")) == ["customers"]
  expect tab.is_visible("Only one word that she knows fits “cstmrs”.")

  tab.type("You write", "t qzx")
  expect tab.texts(css("output")) == ["the qzx"]
  expect tab.is_visible("She knows no word like “qzx”, so she copies it out.")
}

test "she says how many words she knows, and then the commonest six that fit a scrap" {
  tab = open_week()
  expect tab.value("You write") == ""
  expect tab.is_visible("She knows 2,881 words, and thinks that the business ones are rare.")
  tab.type("You write", "dr")
  expect tab.texts(css("output")) == ["door"]
  expect tab.is_visible(
    "“dr” fits 65 words. Commonest first: door, dear, daughter, drink, dark, during…"
  )
}
