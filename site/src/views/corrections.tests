import test_tabs { css }
import ../helpers { monday, open_week, take_letter, teach, untidy_pad }

with test_tabs

test "a scrap can be taught from the table, which doesn't change the typed page" {
  tab = open_week()
  take_letter(tab, untidy_pad)
  expect tab.texts(css("tbody tr:has(button)")) == [
    "captain cptn constipation capi Teach it",
    "department dept desperate dpm Teach it",
    "customer cust custard csor Teach it",
  ]

  tab.click("Teach her cust for customer")
  expect tab.is_disabled("Teach her cust for customer")
  expect tab.texts(css(".lesson")) == ["cust = customer no longer “custard”"]
  expect tab.texts(css(".misread .typed")) == ["Constipation", "desperate", "custard"]
  expect tab.texts(css(".total dd")) == ["$0.58"]
}

test "a suggestion that a new lesson spoils or beats is brought up to date" {
  tab = open_week()
  take_letter(tab, untidy_pad)
  teach(tab, "dpm", "dumpling")
  teach(tab, "k", "captain")
  expect tab.texts(css(".suggestion")) == ["capi now k", "dpm now dtm", "csor"]
}

test "a scrap that's already taken isn't taught, and she says why" {
  tab = open_week()
  teach(tab, "cust", "custard")
  take_letter(tab, untidy_pad)
  tab.click("Teach her cust for customer")
  expect tab.is_visible("“cust” already means “custard”. Have her forget that first.")
}

test "there's no table without a misreading" {
  tab = open_week()
  take_letter(tab, monday)
  expect tab.count(css("table")) == 0
}

test "the table has every misreading, even when each word is misread in the same way" {
  tab = open_week()
  take_letter(tab, "qzx ".repeat(29))
  expect tab.count(css(".misread")) == 29
  expect tab.texts(css("tbody tr:has(button) > :first-child")) == scrap.scraps_in(monday)
}

test "the letter itself doesn't go on suggesting a scrap that a new lesson has spoiled" {
  tab = open_week()
  take_letter(tab, untidy_pad)
  teach(tab, "dpm", "deposit")
  expect tab.texts(css(".misread .shortest")) == ["capi", "dpm now dtm", "csor"]
}

test "a scrap that works again once a lesson is forgotten isn't said to be taught" {
  tab = open_week()
  teach(tab, "t", "trombones")
  take_letter(tab, "receives t personal")
  tab.click("Forget t")
  expect tab.texts(css("tbody button")) == ["Works now"]
  expect tab.is_disabled("Teach her t for the")
}
