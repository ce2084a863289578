import test_tabs { css }
import ../helpers {
  clipped_pad, expect_table_fits, monday, open_after_widest_letter, open_week, take_letter, teach,
  untidy_pad, vowelless_pads,
}

with test_tabs

test "a scrap can be taught from the table, which doesn't change the typed page" {
  tab = open_week()
  take_letter(tab, untidy_pad)
  expect tab.texts(css("tbody tr:has(button)")) == [
    "captain cptn constipation capi capta Teach it",
    "department dept desperate dpm depart Teach it",
    "customer cust custard csor custome Teach it",
  ]

  tab.click("Teach her cust for customer")
  expect tab.is_disabled("Teach her cust for customer")
  expect tab.texts(css(".lesson")) == ["cust = customer no longer “custard”"]
  expect tab.texts(css(".misread .typed")) == ["Constipation", "desperate", "custard"]
  expect tab.texts(css(".total dd")) == ["$0.58"]
}

test "a scrap that's already taken isn't taught, and she says why" {
  tab = open_week()
  teach(tab, "cust", "custard")
  take_letter(tab, untidy_pad)
  tab.click("Teach her cust for customer")
  expect tab.is_visible("“cust” already means “custard”. Have her forget that first.")
}

test "there's no table without a misreading" {
  tab = open_week()
  take_letter(tab, monday)
  expect tab.count(css("table")) == 0
}

test "the table has every misreading, even when each word is misread in the same way" {
  tab = open_week()
  take_letter(tab, "qzx ".repeat(29))
  expect tab.count(css(".misread")) == 29
  expect tab.texts(css("tbody tr:has(button) > :first-child")) == scrap.scraps_in(monday)
}

test "a scrap that works again once a lesson is forgotten isn't said to be taught" {
  tab = open_week()
  teach(tab, "t", "trombones")
  take_letter(tab, "receives t personal")
  tab.click("Forget t")
  expect tab.texts(css("tbody button")) == ["Works now"]
  expect tab.is_disabled("Teach her t for the")
}

test "the easy scrap follows the shortest under a new or reopened letter, and isn't in the marks" {
  set_time_limit(120s)
  tab = open_week()
  take_letter(tab, vowelless_pads[0])
  if each(false, true) {
    tab.click("On to Tuesday")
    tab.click("Read Monday's letter")
  }

  expect tab.texts(css(".total dd")) == ["$0.48"]
  expect tab.texts(css(".misread"))[4] == "tremble. trombones tbo"
  expect tab.texts(css("thead th"))[3..] == ["Shortest", "Easy", "Keep yours?"]
  expect tab.texts(css("tbody tr:has(button)")) == [
    "dear dr door dea dea Teach it",
    "captain cptn constipation capi capta Teach it",
    "that t the ta tha Teach it",
    "department dept desperate dpm depart Teach it",
    "trombones trmb tremble tbo trom Teach it",
    "customer cust custard csor custome Teach it",
    "our or or our our Teach it",
  ]
}

test "the easy scrap is the whole word if there's nowhere to stop" {
  tab = open_week()
  take_letter(tab, clipped_pad)
  expect tab.texts(css(".total dd")) == ["$0.52"]
  expect tab.texts(css(".suggestion")) == ["yr", "rqis", "fem"]
  expect tab.texts(css(".easy")) == ["your", "requires", "forem"]
}

test "every easy scrap and button under a letter is in sight, from 320 pixels wide" {
  set_time_limit(120s)
  tab = open_week()
  take_letter(tab, vowelless_pads[0])
  expect_table_fits(tab, 7)
}

test "a letter's easy scraps and buttons are in sight with the longest words and scraps" {
  set_time_limit(120s)
  tab = open_after_widest_letter()
  tab.click("Read Monday's letter")
  expect_table_fits(tab, 2)
}

test "the table sorts either way by what he said, and a sorted row teaches its own scrap" {
  set_time_limit(120s)
  in_order: List<Text> = ["captain", "customer", "dear", "department", "our", "that", "trombones"]
  said = css("tbody tr:has(button) > :first-child")
  tab = open_week()
  take_letter(tab, vowelless_pads[0])
  tab.click(css("th button", text: "He said"))
  expect tab.texts(said) == in_order
  tab.click(css("th button", text: "He said"))
  expect tab.texts(said) == in_order.reversed()

  tab.click(css("tbody tr:nth-child(1 of :has(button)) button"))
  expect tab.texts(css(".lesson")) == ["trmb = trombones no longer “tremble”"]
  expect tab.texts(css("tbody tr:has(button)"))[0] == "trombones trmb tremble tbo trom Taught"
  expect tab.texts(css(".total dd")) == ["$0.48"]
}
