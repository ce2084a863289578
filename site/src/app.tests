import test_tabs { css, open_tab, role }
import ./helpers { open_week, take_letter, untidy_pad }

with test_tabs

test "the page opens in the office" {
  tab = open_tab("/")
  expect tab.name_of(role(:img)).starts_with("Mr Bellows stands by.")
  expect tab.texts(css(".speed"))
    == ["45–57 words a minute", "60–72 words a minute", "85–97 words a minute"]
  expect tab.is_checked("Stride")
}

test "scraps can be tried on the typist, who gives her reasons" {
  tab = open_tab("/")
  expect tab.texts(css("output")) == ["thank you for your custard"]
  expect tab.is_visible(
    "“cust” fits 5 words. Commonest first: custard, circumstances, custom, customer, customers."
  )

  tab.type("You write", "Cstmrs")
  expect tab.texts(css("output")) == ["customers"]
  expect tab.is_visible("Only one word that she knows fits “cstmrs”.")

  tab.type("You write", "t qzx")
  expect tab.texts(css("output")) == ["the qzx"]
  expect tab.is_visible("She knows no word like “qzx”, so she copies it out.")
}

test "the sound stays off once it's muted" {
  tab = open_tab("/")
  expect tab.attribute("Mute", "aria-pressed") == "false"
  tab.click("Mute")
  tab.reload()
  expect tab.attribute("Mute", "aria-pressed") == "true"
}

test "a letter can be taken with the sound on" {
  set_time_limit(120s)
  tab = open_week()
  tab.click("Mute")
  take_letter(tab, untidy_pad)
  expect tab.texts(css(".stamp")) == ["Sent anyway"]
}
