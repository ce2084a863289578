import test_tabs { css, open_tab }
import ../helpers { open_saved, open_week, take_letter, teach, untidy_pad }
import ../rules/phrases { Day }
import ../rules/samples { saved_career, sheet_of }

with test_tabs

test "the top bar has each day's pay, which a later lesson doesn't change" {
  tab = open_week()
  take_letter(tab, untidy_pad)
  tab.click("On to Tuesday")
  teach(tab, "cust", "customer")
  expect tab.texts(css("header li")) == ["Mon $0.58", "Tue", "Wed", "Thu", "Fri"]
  expect tab.texts(css("[aria-current]")) == ["Tue"]
}

test "resigning asks first, and keeps the notebook" {
  tab = open_week()
  teach(tab, "z", "trombones")
  tab.click("Resign")
  tab.click("Stay")
  expect tab.is_visible("Take the letter")
  tab.click("Resign")
  tab.click("Walk out")
  tab.click("Start the week")
  expect tab.texts(css(".lesson .typewritten")) == ["trombones"]
}

test "resigning and starting again sets no record, and loses none" {
  sheets = Day.all[..4].map(day => sheet_of(day, "The", "t"))
  tab = open_saved(saved_career(sheets, records: [(:stroll, 999), (:stride, 3)]))
  tab.click("Resign")
  tab.click("Walk out")
  tab.click("Start the week")
  tab.click("Resign")
  tab.click("Walk out")
  tab.reload()
  expect tab.texts(css(".best")) == ["Best week: $9.99", "Best week: $0.03"]
}

test "walking out doesn't throw away a week that another tab began after the question" {
  first = open_week()
  first.click("Resign")
  second = open_tab("/")
  second.set_frame_rate(10)
  second.click("Resign")
  second.click("Walk out")
  second.click("Start the week")
  take_letter(second, "dear")
  second.click("On to Tuesday")

  first.click("Walk out")
  expect second.texts(css("header li")) == ["Mon $0.02", "Tue", "Wed", "Thu", "Fri"]
  expect first.is_visible("The week has moved on in another tab, so it's been kept.")
}
