import test_tabs { BrowserTab, becomes_true, css, open_tab, role, wait }
import ./helpers { open_week, take_letter, teach, untidy_pad }

with test_tabs

test "the page opens in the office" {
  tab = open_tab("/")
  expect tab.name_of(role(:img)).starts_with("Mr Bellows stands by.")
  expect tab.texts(css(".speed"))
    == ["45–57 words a minute", "60–72 words a minute", "85–97 words a minute"]
  expect tab.is_checked("Stride")
}

test "the sound stays off once it's muted" {
  tab = open_tab("/")
  expect tab.attribute("Mute", "aria-pressed") == "false"
  tab.click("Mute")
  tab.reload()
  expect tab.attribute("Mute", "aria-pressed") == "true"
}

test "a letter can be taken with the sound on" {
  set_time_limit(120s)
  tab = open_week()
  tab.click("Mute")
  take_letter(tab, untidy_pad)
  expect tab.texts(css(".stamp")) == ["Sent anyway"]
}

test "a day can be worked from the keyboard" {
  tab = open_week()
  tab.press("enter")
  expect tab.is_focused("Your pad")
  tab.press("escape")
  tab.press("enter")
  expect tab.is_focused("Your pad") and tab.value("Your pad") == ""
  wait(60s)
  tab.press_in("On to Tuesday", "enter")
  expect tab.is_focused("Take the letter")
}

test "every screen fits a phone, even with the longest scraps" {
  set_time_limit(120s)
  tab = open_tab("/")
  tab.resize(340, 700)
  tab.set_frame_rate(4)
  tab.click("Mute")
  expect not tab.overflows_horizontally(css("html"))
  tab.click("Start the week")
  teach(tab, "w".repeat(24), "m".repeat(24))
  expect not tab.overflows_horizontally(css("html"))
  tab.click("Take the letter")
  tab.paste("Your pad", "d".repeat(150) + " " + "w".repeat(24))
  wait(20s)
  expect not tab.overflows_horizontally(css("html"))
  wait(60s)
  expect tab.count(css(".misread")) == 2
  expect not tab.overflows_horizontally(css("html"))
}

test "a pad that's crammed with scraps is still typed and marked" {
  set_time_limit(120s)
  tab = open_week()
  take_letter(tab, "q ".repeat(500))
  tab.click("Skip to the end")
  expect tab.is_visible("29 misread, 0 missed, 471 extra")
}

test "random clicks and keys don't break the page" {
  set_time_limit(120s)
  open_week().run_random_steps(60)
}

test "the game goes on when nothing can be saved" {
  tab = open_week()
  tab.set_storage_full(true)
  take_letter(tab, "dear")
  tab.click("On to Tuesday")
  expect tab.is_visible("Tuesday: A slight delay")
}

test "a box for scraps takes as many letters with apostrophes as without, and no more" {
  set_time_limit(120s)
  (box, capacity) = each(("You write", 60), ("Scrap", 24), ("Your pad", 1000))
  mark = each("", "'", "‘", "’")
  tab = open_week()
  if box == "Your pad" { tab.click("Take the letter") }
  tab.paste(box, "{mark}a".repeat(capacity - 1) + "{mark}b{mark}cd")
  expect tab.value(box) == "{mark}a".repeat(capacity - 1) + "{mark}b{mark}"

  tab.press("e")
  tab.press("'")
  expect tab.value(box) == "{mark}a".repeat(capacity - 1) + "{mark}b{mark}'"
}

test "README.md's first letter goes as it says, in a week that's drawn at random" {
  set_time_limit(120s)
  tab = open_tab("/")
  tab.set_frame_rate(4)
  tab.click("Mute")
  tab.click("Start the week")
  take_letter_with_only_dr(tab)
  expect tab.texts(css(".misread")) == ["Door Dear dea"]
  tab.click("Teach her dr for dear")
  tab.click("On to Tuesday")
  take_letter_with_only_dr(tab)
  expect tab.texts(css(".typed")) == ["Dear"] and tab.texts(css(".total dd")) == ["$0.04"]
}

fn take_letter_with_only_dr(tab: BrowserTab) {
  tab.click("Take the letter")
  wait(3s)
  tab.type("Your pad", "dr")
  expect becomes_true(80s, () => tab.is_visible("Hand it in"))
  tab.click("Hand it in")
  wait(10s)
}
