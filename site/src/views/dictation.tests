import test_tabs { css, role, wait }
import ../helpers { monday, open_saved, open_week, take_letter }
import ../rules/samples { saved_career }
import ../rules/timetable { Pace }

with test_tabs

test "the briefing describes the letter that he then dictates" {
  tab = open_week()
  expect tab.texts(css(".memo"))
    == ["A letter to Captain Babcock about trombones. It's 29 words long, at 60 words a minute."]
  tab.click("Take the letter")
  expect tab.is_focused("Your pad") and tab.is_visible("Ahem. Take a letter!")

  var heard = List<Text>()
  for _ in 0..220 {
    wait(200ms)
    if tab.count(css(".word")) > heard.size { heard.push(tab.texts(css(".word:last-of-type"))[0]) }
  }

  expect heard.join(" ") == monday
}

test "his words fade, and the player's place moves on with each finished scrap" {
  tab = open_week()
  tab.click("Take the letter")
  wait(7s)
  expect tab.texts(css(".word")) == ["Dear", "Captain", "Babcock,", "I"]
  expect (tab.attribute(css("progress"), "value"), tab.attribute(css("progress"), "max"))
    == (some("4"), some("29"))
  expect tab.texts(css(".fading")) == ["Dear"]
  expect tab.texts(css(".next")) == ["Dear"] and tab.is_visible("4 words behind")

  tab.type("Your pad", "dr bab")
  expect tab.texts(css(".next")) == ["Captain"]
  tab.type("Your pad", "dr bab ")
  expect tab.texts(css(".next")) == ["I"] and tab.is_visible("Keeping up")
  wait(2500ms)
  expect tab.texts(css(".word")) == ["Captain", "Babcock,", "I", "understand", "that"]
}

test "an apostrophe doesn't move the player's place" {
  tab = open_week()
  tab.click("Take the letter")
  wait(7s)
  tab.type("Your pad", "dr bab'")
  expect tab.texts(css(".next")) == ["Captain"]
  tab.type("Your pad", "dr bab'k ")
  expect tab.texts(css(".next")) == ["I"]
}

test "time in a hidden tab doesn't count" {
  tab = open_week()
  tab.click("Take the letter")
  wait(1s)
  tab.hide()
  wait(5m)
  tab.show()
  wait(200ms)
  expect tab.count(css(".word")) == 0 and tab.is_visible("Your pad")
}

test "the pad is taken seven seconds after he stops" {
  tab = open_week()
  tab.click("Take the letter")
  wait(42s)
  expect not tab.is_visible("Hand it in")
  wait(1500ms)
  expect tab.texts(role(:timer)) == ["7 s left"] and tab.is_visible("Hand it in")
  wait(6s)
  expect tab.is_visible("Your pad")
  wait(1s)
  expect not tab.is_visible("Your pad")
}

test "he's faster on Tuesday" {
  tab = open_week()
  take_letter(tab, "dear")
  tab.click("On to Tuesday")
  expect tab.has_text(css(".memo"), "32 words long, at 63 words a minute")

  // Its 191 characters end at 38.4 s, where Monday's speed would take until 40.2 s.
  tab.click("Take the letter")
  wait(37900ms)
  expect not tab.is_visible("Hand it in")
  wait(1s)
  expect tab.is_visible("Hand it in")
}

// Monday's letter has 204 characters, and he starts after two seconds.
test "he really speaks at the week's pace" {
  (pace, finish) = each((Pace.stroll, 56400ms), (Pace.stride, 42800ms), (Pace.stampede, 30800ms))
  tab = open_saved(saved_career(pace: pace))
  tab.click("Take the letter")
  wait(finish - 200ms)
  expect not tab.is_visible("Hand it in")
  wait(500ms)
  expect tab.is_visible("Hand it in") and tab.attribute(css("progress"), "value") == "29"
}

test "Enter hands the letter in only once the last word is written" {
  tab = open_week()
  tab.click("Take the letter")
  wait(44s)
  tab.type("Your pad", "mdst dpst")
  tab.press("enter")
  expect tab.is_visible("Your pad")
  tab.type("Your pad", "mdst dpst yrs fthfl")
  tab.press("enter")
  expect not tab.is_visible("Your pad")
}

test "Enter before the sign-off doesn't hand the letter in, even after a slip of the finger" {
  tab = open_week()
  tab.click("Take the letter")
  wait(44s)
  tab.type("Your pad", "with a modest " + each("feposit", "de po sit"))
  tab.press("enter")
  expect tab.is_visible("Your pad")
}

test "an Enter that's held down makes one line break" {
  tab = open_week()
  tab.click("Take the letter")
  wait(4s)
  tab.type("Your pad", "dear")
  tab.key_down("enter")
  for _ in 0..2 { tab.key_repeat("enter") }
  tab.key_up("enter")
  expect tab.value("Your pad") == "dear\n"
}

test "a reload in the middle of a letter goes back to that day's briefing" {
  tab = open_week()
  tab.click("Take the letter")
  wait(10s)
  tab.reload()
  expect tab.is_visible("Monday: The sales pitch")
}

test "the browser asks before a reload loses what's on the pad, and at no other time" {
  tab = open_week()
  tab.click("Take the letter")
  wait(3s)
  tab.reload()
  take_letter(tab, "dear")
  tab.reload()
  expect tab.browser_messages() == []

  tab.click("Take the letter")
  tab.type("Your pad", "dr cptn")
  if each(false, true) { tab.press("escape") }
  tab.reload()
  expect tab.browser_messages() == ["Leave site?"]
}
