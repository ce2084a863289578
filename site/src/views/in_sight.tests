// His words and the pad are in sight all through a dictation. These need Chromium's layout.
import test_tabs { BoundingBox, BrowserTab, css, wait }
import ../helpers {
  Interruption, expect_full_pay, monday, open_saved, open_week, pause, start_monday, write,
}
import ../rules/letter { compose }
import ../rules/phrases { Day }
import ../rules/samples { saved_career, sheet_of }
import ../rules/scrap { scraps_in }
import ../rules/timetable { Pace, Timetable }

with test_tabs

fn window_of(width: Int, height: Int) -> BoundingBox {
  BoundingBox { x: 0.0, y: 0.0, width: F64(width), height: F64(height) }
}

// Layout is in fractions of a pixel, and a word's box has up to 4 that are blank on each side.
fn is_inside(inner: BoundingBox, outer: BoundingBox) -> Bool {
  inner.x > outer.x - 4.0
    and inner.y > outer.y - 1.0
    and inner.x + inner.width < outer.x + outer.width + 4.0
    and inner.y + inner.height < outer.y + outer.height + 1.0
}

// The window shows his bubble, with every word inside it, and below that the top of the pad.
fn expect_in_sight(tab: BrowserTab, window: BoundingBox) {
  (speech, pad) = (tab.bounding_box(css(".speech")), tab.bounding_box("Your pad"))
  expect speech.y >= 0.0 and is_inside(speech, window) and not speech.overlaps(pad)
  expect is_inside(BoundingBox { ..pad, height: 20.0 }, window) and pad.y + 20.0 < window.height

  words = tab.bounding_boxes(css(".word"))
  expect words.filter(word => not is_inside(word, speech)) == []
  expect words.filter(word => not is_inside(word, window) or word.overlaps(pad)) == []
}

test "his words and the pad are in sight together, in a window of any shape" {
  set_time_limit(120s)
  (width, height) = (each(360, 740, 1280), each(320, 430, 560))
  window = window_of(width, height)
  tab = open_week()
  tab.resize(width, height)
  tab.click("Take the letter")
  wait(3s)
  tab.press("d")
  expect_in_sight(tab, window)

  for _ in 0..5 { tab.press("enter") }
  expect_in_sight(tab, window)

  tab.press("escape")
  tab.press("enter")
  tab.press("d")
  expect_in_sight(tab, window)
}

// Takes Friday's letter, when he's at his fastest, and looks at each frame until he has finished.
fn watch_fridays_letter(seed: Int, pace: Pace, width: Int, height: Int) {
  sheets = Day.all[..4].map(day => sheet_of(day, "", ""))
  tab = open_saved(saved_career(sheets, seed: seed, pace: pace))
  tab.resize(width, height)
  tab.set_frame_rate(4)
  tab.click("Take the letter")
  wait(2500ms)

  // A short window scrolls to the pad once the player writes, and has room for only some of it.
  is_short = height < 600
  if is_short { tab.press("d") }

  window = window_of(width, height)
  timetable = Timetable(compose(seed, :friday), pace.speed(:friday))
  var now = 2500
  while not timetable.has_finished_speaking(now) {
    expect_in_sight(tab, window)
    if not is_short { expect is_inside(tab.bounding_box("Your pad"), window) }

    // The page's clock starts a frame or so after the click.
    words = tab.bounding_boxes(css(".word"))
    expect words.size >= timetable.spoken(now - 500) - timetable.gone(now)
    wait(250ms)
    now += 250
  }
}

test "each word stays in the bubble for its seven seconds on the narrowest phone" {
  set_time_limit(120s)
  watch_fridays_letter(2, :stampede, 320, 700)
}

// Week 4's Friday has 74 characters in the air at once, the most of the first 3,000 weeks. 701 is
// the narrowest window with large type, and 240 stands in for a phone with a much wider font.
test "each word stays in the bubble for its seven seconds in a window of any shape" {
  set_time_limit(120s)
  (width, height) = each((240, 700), (320, 400), (401, 700), (701, 700), (740, 340), (1100, 800))
  watch_fridays_letter(4, :stampede, width, height)
}

test "each word stays in the bubble for its seven seconds at the slower paces too" {
  set_time_limit(120s)
  watch_fridays_letter(4, each(Pace.stroll, Pace.stride), 320, 700)
}

test "after a pause in a short window, the rest of the letter can be taken with no scrolling" {
  set_time_limit(120s)
  (width, height) = each((740, 340), (844, 390), (568, 320), (320, 320))
  window = window_of(width, height)
  tab = start_monday(width, height)
  write(tab, "dear captain ")
  if each("keys", "touch") == "keys" {
    tab.press("escape")
    tab.press("enter")
  } else {
    tab.tap(css(".bubble"))
    wait(1s)
    tab.tap("Carry on")
  }

  expect_in_sight(tab, window)
  expect is_inside(BoundingBox { ..tab.bounding_box("Your pad"), height: 28.0 }, window)

  timetable = Timetable(compose(2, :monday), 60)
  words = scraps_in(monday)
  var now = 4000
  for at in 2..words.size {
    // The page's clock loses a frame or so at each start.
    while timetable.spoken(now - 750) <= at {
      wait(500ms)
      now += 500
    }

    tab.paste("Your pad", "{words[at]} ")
    expect_in_sight(tab, window)
  }

  tab.press("enter")
  expect_full_pay(tab)
}

// The widths are those on each side of a change in the layout, where his bubble is at its largest.
test "his words and the pad are in sight on carrying on, wherever the page was scrolled" {
  set_time_limit(120s)
  width = each(320, 401, 700, 701, 1099, 1100)
  tab = start_monday(width, 320, has_touch_screen: true)
  for height in [320, 360, 400, 440, 480, 560] {
    window = window_of(width, height)
    for interruption in Interruption.all {
      pause(tab, interruption)
      tab.resize(width, height)
      if interruption == :escape_key { tab.scroll_by(css(".stage"), 0.0, -1000.0) }
      if interruption == :tab_key { tab.scroll_by(css(".pad footer"), 0.0, 1000.0) }
      tab.press("enter")
      expect_in_sight(tab, window)
      expect is_inside(tab.bounding_box("Your pad"), window)
    }

    // Nor does reaching for the buttons under the pad hide his words.
    tab.press("enter")
    tab.scroll_by(css(".pad footer"), 0.0, 1000.0)
    expect_in_sight(tab, window)
    expect is_inside(tab.bounding_box(css(".bubble")), window)
    expect is_inside(tab.bounding_box("Pause"), window)
  }
}

// dictation.css adds up these same parts to find the pad's height.
test "the tallest bubble and all that's below the drawing just fill the shortest window" {
  set_time_limit(120s)
  tab = start_monday(320, 320, has_touch_screen: true)
  heights = [320, 401, 700, 701, 1099, 1100].map(width => {
    tab.resize(width, 320)
    (page, stage) = (tab.bounding_box(css("html")), tab.bounding_box(css(".stage")))
    below_drawing = page.y + page.height - (stage.y + stage.height)
    tab.bounding_box(css(".bubble")).height + below_drawing
  })

  expect heights.all(height => height <= 320.0) and heights.any(height => height > 318.0)
}
