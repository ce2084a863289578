import test_tabs { css, open_tab }
import ../rules/samples { saved_career, sheet_of }

with test_tabs

test "a week begins at the chosen pace" {
  tab = open_tab("/")
  tab.click("Stampede")
  tab.click("Start the week")
  expect tab.is_visible("Monday: The sales pitch")
  expect tab.has_text(css(".memo"), "at 85 words a minute")
  tab.click("Resign")
  tab.click("Walk out")
  expect tab.is_checked("Stampede")
}

test "a tab that slept through the start of a week doesn't start another over it" {
  tab = open_tab("/")
  tab.store(:local, "career", saved_career([sheet_of(:monday, "The", "t")]), is_heard: false)

  tab.click("Start the week")
  expect tab.texts(css("header li")) == ["Mon $0.04", "Tue", "Wed", "Thu", "Fri"]
  expect tab.is_visible("A week has already begun in another tab.")
}
