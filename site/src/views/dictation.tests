import test_tabs { BoundingBox, BrowserTab, css, open_tab, role, wait }
import ../helpers { is_inside, monday, open_saved, open_week, take_letter }
import ../rules/letter { compose }
import ../rules/phrases { Day }
import ../rules/samples { saved_career, sheet_of }
import ../rules/timetable { Pace }

with test_tabs

test "a week begins at the chosen pace" {
  tab = open_tab("/")
  tab.click("Stampede")
  tab.click("Start the week")
  expect tab.is_visible("Monday: The sales pitch")
  expect tab.has_text(css(".memo"), "at 85 words a minute")
  tab.click("Resign")
  tab.click("Walk out")
  expect tab.is_checked("Stampede")
}

test "the briefing describes the letter that he then dictates" {
  tab = open_week()
  expect tab.texts(css(".memo"))
    == ["A letter to Captain Babcock about trombones. It's 29 words long, at 60 words a minute."]
  tab.click("Take the letter")
  expect tab.is_focused("Your pad") and tab.is_visible("Ahem. Take a letter!")

  var heard = List<Text>()
  for _ in 0..220 {
    wait(200ms)
    if tab.count(css(".word")) > heard.size { heard.push(tab.texts(css(".word:last-of-type"))[0]) }
  }

  expect heard.join(" ") == monday
}

test "his words fade, and the player's place moves on with each finished scrap" {
  tab = open_week()
  tab.click("Take the letter")
  wait(7s)
  expect tab.texts(css(".word")) == ["Dear", "Captain", "Babcock,", "I"]
  expect (tab.attribute(css("progress"), "value"), tab.attribute(css("progress"), "max"))
    == (some("4"), some("29"))
  expect tab.texts(css(".fading")) == ["Dear"]
  expect tab.texts(css(".next")) == ["Dear"] and tab.is_visible("4 words behind")

  tab.type("Your pad", "dr bab")
  expect tab.texts(css(".next")) == ["Captain"]
  tab.type("Your pad", "dr bab ")
  expect tab.texts(css(".next")) == ["I"] and tab.is_visible("Keeping up")
  wait(2500ms)
  expect tab.texts(css(".word")) == ["Captain", "Babcock,", "I", "understand", "that"]
}

test "an apostrophe doesn't move the player's place" {
  tab = open_week()
  tab.click("Take the letter")
  wait(7s)
  tab.type("Your pad", "dr bab'")
  expect tab.texts(css(".next")) == ["Captain"]
  tab.type("Your pad", "dr bab'k ")
  expect tab.texts(css(".next")) == ["I"]
}

test "a pause stops the clock, hides his words and locks the pad" {
  tab = open_week()
  tab.click("Take the letter")
  wait(3500ms)
  tab.type("Your pad", "dr ")
  match each("key", "button", "blur") {
    "key" => tab.press("escape")
    "button" => tab.click("Pause")
    else => tab.click(css("h1"))
  }

  wait(5m)
  expect tab.count(css(".word")) == 0 and tab.is_disabled("Your pad")
  tab.click("Carry on")
  expect tab.texts(css(".word")) == ["Dear", "Captain"]
  expect tab.is_focused("Your pad") and tab.value("Your pad") == "dr "
}

test "time in a hidden tab doesn't count" {
  tab = open_week()
  tab.click("Take the letter")
  wait(1s)
  tab.hide()
  wait(5m)
  tab.show()
  wait(200ms)
  expect tab.count(css(".word")) == 0 and tab.is_visible("Your pad")
}

test "the pad is taken seven seconds after he stops" {
  tab = open_week()
  tab.click("Take the letter")
  wait(42s)
  expect not tab.is_visible("Hand it in")
  wait(1500ms)
  expect tab.texts(role(:timer)) == ["7 s left"] and tab.is_visible("Hand it in")
  wait(6s)
  expect tab.is_visible("Your pad")
  wait(1s)
  expect not tab.is_visible("Your pad")
}

test "he's faster on Tuesday" {
  tab = open_week()
  take_letter(tab, "dear")
  tab.click("On to Tuesday")
  expect tab.has_text(css(".memo"), "32 words long, at 63 words a minute")

  // Its 191 characters end at 38.4 s, where Monday's speed would take until 40.2 s.
  tab.click("Take the letter")
  wait(37900ms)
  expect not tab.is_visible("Hand it in")
  wait(1s)
  expect tab.is_visible("Hand it in")
}

// Monday's letter has 204 characters, and he starts after two seconds.
test "he really speaks at the week's pace" {
  (pace, finish) = each((Pace.stroll, 56400ms), (Pace.stride, 42800ms), (Pace.stampede, 30800ms))
  tab = open_saved(saved_career(pace: pace))
  tab.click("Take the letter")
  wait(finish - 200ms)
  expect not tab.is_visible("Hand it in")
  wait(500ms)
  expect tab.is_visible("Hand it in") and tab.attribute(css("progress"), "value") == "29"
}

test "Enter hands the letter in only once the last word is written" {
  tab = open_week()
  tab.click("Take the letter")
  wait(44s)
  tab.type("Your pad", "mdst dpst")
  tab.press("enter")
  expect tab.is_visible("Your pad")
  tab.type("Your pad", "mdst dpst yrs fthfl")
  tab.press("enter")
  expect not tab.is_visible("Your pad")
}

test "Enter before the sign-off doesn't hand the letter in, even after a slip of the finger" {
  tab = open_week()
  tab.click("Take the letter")
  wait(44s)
  tab.type("Your pad", "with a modest " + each("feposit", "de po sit"))
  tab.press("enter")
  expect tab.is_visible("Your pad")
}

test "an Enter that's held down makes one line break" {
  tab = open_week()
  tab.click("Take the letter")
  wait(4s)
  tab.type("Your pad", "dear")
  tab.key_down("enter")
  for _ in 0..2 { tab.key_repeat("enter") }
  tab.key_up("enter")
  expect tab.value("Your pad") == "dear\n"
}

test "a reload in the middle of a letter goes back to that day's briefing" {
  tab = open_week()
  tab.click("Take the letter")
  wait(10s)
  tab.reload()
  expect tab.is_visible("Monday: The sales pitch")
}

test "the browser asks before a reload loses what's on the pad, and at no other time" {
  tab = open_week()
  tab.click("Take the letter")
  wait(3s)
  tab.reload()
  take_letter(tab, "dear")
  tab.reload()
  expect tab.browser_messages() == []

  tab.click("Take the letter")
  tab.type("Your pad", "dr cptn")
  if each(false, true) { tab.press("escape") }
  tab.reload()
  expect tab.browser_messages() == ["Leave site?"]
}

test "his words stay in sight while the player writes on a phone that's on its side" {
  tab = open_week()
  tab.resize(740, 340)
  tab.click("Take the letter")
  wait(5s)
  tab.press("d")
  expect tab.bounding_box(css(".speech")).y >= 0.0
}

fn expect_speech_and_pad_in_sight(tab: BrowserTab, height: Int) {
  (speech, pad) = (tab.bounding_box(css(".speech")), tab.bounding_box("Your pad"))
  expect speech.y >= 0.0 and not speech.overlaps(pad)
  expect pad.y + 20.0 < F64(height)
}

test "his words and the pad are in sight together, in a window of any shape" {
  set_time_limit(120s)
  (width, height) = (each(360, 740, 1280), each(320, 430, 560))
  tab = open_week()
  tab.resize(width, height)
  tab.click("Take the letter")
  wait(3s)
  tab.press("d")
  expect_speech_and_pad_in_sight(tab, height)

  for _ in 0..5 { tab.press("enter") }
  expect_speech_and_pad_in_sight(tab, height)

  tab.press("escape")
  tab.press("enter")
  tab.press("d")
  expect_speech_and_pad_in_sight(tab, height)
}

// Takes Friday's letter, when he's at his fastest, and looks at each frame until he has finished.
fn expect_words_stay_in_sight(seed: Int, pace: Pace, width: Int, height: Int) {
  sheets = Day.all[..4].map(day => sheet_of(day, "", ""))
  tab = open_saved(saved_career(sheets, seed: seed, pace: pace))
  tab.resize(width, height)
  tab.set_frame_rate(4)
  tab.click("Take the letter")
  wait(2500ms)

  // A short window scrolls to the pad once the player writes, and has room for only some of it.
  is_short = height < 600
  if is_short { tab.press("d") }

  window = BoundingBox { x: 0.0, y: 0.0, width: F64(width), height: F64(height) }
  timetable = Timetable(compose(seed, :friday), pace.speed(:friday))
  var now = 2500
  while not timetable.has_finished_speaking(now) {
    (speech, pad) = (tab.bounding_box(css(".speech")), tab.bounding_box("Your pad"))
    expect is_inside(speech, window) and not speech.overlaps(pad)
    expect is_inside(if is_short { BoundingBox { ..pad, height: 20.0 } } else { pad }, window)

    // The page's clock starts a frame or so after the click.
    words = tab.bounding_boxes(css(".word"))
    expect words.size >= timetable.spoken(now - 500) - timetable.gone(now)
    expect words.filter(word => not is_inside(word, speech)) == []
    wait(250ms)
    now += 250
  }
}

test "each word stays in the bubble for its seven seconds on the narrowest phone" {
  set_time_limit(120s)
  expect_words_stay_in_sight(2, :stampede, 320, 700)
}

// Week 4's Friday has 74 characters in the air at once, the most of the first 3,000 weeks. 701 is
// the narrowest window with large type, and 240 stands in for a phone with a much wider font.
test "each word stays in the bubble for its seven seconds in a window of any shape" {
  set_time_limit(120s)
  (width, height) = each((240, 700), (320, 400), (401, 700), (701, 700), (740, 340), (1100, 800))
  expect_words_stay_in_sight(4, :stampede, width, height)
}

test "each word stays in the bubble for its seven seconds at the slower paces too" {
  set_time_limit(120s)
  expect_words_stay_in_sight(4, each(Pace.stroll, Pace.stride), 320, 700)
}
