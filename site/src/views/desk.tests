// Opening the week's letters again from a morning's briefing.
import test_tabs { BrowserTab, css }
import ../helpers { open_week, take_letter, teach, untidy_pad }

with test_tabs

fn letters_on_offer(tab: BrowserTab) -> List<Text> { tab.texts(css(".filed button")) }

test "Monday's letter can be read again after a reload, or after going on too soon" {
  set_time_limit(120s)
  tab = open_week()
  expect letters_on_offer(tab) == []
  take_letter(tab, untidy_pad)
  if each(true, false) { tab.reload() } else { tab.click("On to Tuesday") }
  expect letters_on_offer(tab) == ["Monday"]

  tab.click("Read Monday's letter")
  expect tab.texts(css("dt"))
    == ["25 of 29 words right", "8 letters saved in those", "3 misread, 1 missed, 1 extra", "Total"]
  expect tab.texts(css(".total dd")) == ["$0.58"] and tab.texts(css(".stamp")) == ["Sent anyway"]
  expect tab.texts(css("tbody tr:has(button) > :first-child"))
    == ["captain", "department", "customer"]

  tab.click("Back to the briefing")
  expect tab.is_visible("Tuesday: A slight delay")
  expect tab.texts(css("header li")) == ["Mon $0.58", "Tue", "Wed", "Thu", "Fri"]
  tab.click("Take the letter")
  expect letters_on_offer(tab) == []
}

test "lessons from a reopened letter change its suggestions and the next letter, and no more" {
  set_time_limit(120s)
  tab = open_week()
  take_letter(tab, untidy_pad)
  tab.reload()
  tab.click("Read Monday's letter")
  tab.click("Teach her cust for customer")
  teach(tab, "dpm", "deposit")
  expect tab.texts(css(".misread .typed")) == ["Constipation", "desperate", "custard"]
  expect tab.texts(css(".total dd")) == ["$0.58"]
  for place in [".misread .shortest", "td .suggestion"] {
    expect tab.texts(css(place))[1] == "dpm now dtm" and tab.texts(css("{place} del"))[0] == "dpm"
  }

  tab.click("Back to the briefing")
  take_letter(tab, "cust dpm")
  expect tab.texts(css(".typed")).map(word => word.lower_ascii().replace(",", ""))
    == ["customer", "deposit"]
}
