// Pausing a dictation and carrying on. These need a real layout, so most of them run in Chromium.
import test_tabs { BoundingBox, BrowserTab, becomes_true, css, role, wait }
import ../helpers { Pointer, is_inside, middle_of, monday, open_saved, open_week, press_at }
import ../rules/letter { compose }
import ../rules/samples { saved_career }
import ../rules/scrap { scraps_in }
import ../rules/timetable { Timetable }

with test_tabs

// Monday's dictation, four seconds in.
fn start_monday(width: Int, height: Int, has_touch_screen: Bool = false) -> BrowserTab {
  tab = open_saved(saved_career(), has_touch_screen: has_touch_screen)
  tab.resize(width, height)
  tab.set_frame_rate(4)
  tab.click("Take the letter")
  wait(4s)
  tab
}

// Unlike `type`, this leaves the focus, the player's place and the scrolling to the page.
fn write(tab: BrowserTab, text: Str) {
  for c in text.chars {
    tab.press(if c == ' ' { "space" } else { "{c}" })
  }
}

fn window_of(width: Int, height: Int) -> BoundingBox {
  BoundingBox { x: 0.0, y: 0.0, width: F64(width), height: F64(height) }
}

fn expect_words_in_sight(tab: BrowserTab, window: BoundingBox) {
  (words, pad) = (tab.bounding_boxes(css(".word")), tab.bounding_box("Your pad"))
  expect words.filter(word => not is_inside(word, window) or word.overlaps(pad)) == []
}

type Interruption = escape_key | tab_key | pause_button | tap_on_bubble | click_on_title

fn pause(tab: BrowserTab, interruption: Interruption) {
  match interruption {
    :escape_key => tab.press("escape")
    :tab_key => tab.press("tab")
    :pause_button => tab.click("Pause")
    :tap_on_bubble => tab.tap(css(".bubble"))
    :click_on_title => tab.click(css("h1"))
  }

  expect tab.is_disabled("Your pad")
}

fn expect_full_pay(tab: BrowserTab) {
  tab.click("Skip to the end")
  expect tab.is_visible("29 of 29 words right") and tab.texts(css(".total dd")) == ["$0.58"]
}

test "he stops in mid-stride for a pause, and Pause is greyed out" {
  tab = open_week()
  tab.click("Take the letter")
  wait(4s)
  tab.press("escape")
  expect tab.texts(css(".bubble")) == ["Well? I haven't got all day."]
  expect tab.name_of(role(:img)).starts_with("Mr Bellows has stopped in mid-stride.")
  expect tab.is_disabled("Pause")
}

test "after a pause in a short window, the rest of the letter can be taken with no scrolling" {
  set_time_limit(120s)
  (width, height) = each((740, 340), (844, 390), (568, 320), (320, 320))
  window = window_of(width, height)
  tab = start_monday(width, height)
  write(tab, "dear captain ")
  if each("keys", "touch") == "keys" {
    tab.press("escape")
    tab.press("enter")
  } else {
    tab.tap(css(".bubble"))
    wait(1s)
    tab.tap("Carry on")
  }

  expect_words_in_sight(tab, window)
  expect is_inside(BoundingBox { ..tab.bounding_box("Your pad"), height: 28.0 }, window)

  timetable = Timetable(compose(2, :monday), 60)
  words = scraps_in(monday)
  var now = 4000
  for at in 2..words.size {
    // The page's clock loses a frame or so at each start.
    while timetable.spoken(now - 750) <= at {
      wait(500ms)
      now += 500
    }

    tab.paste("Your pad", "{words[at]} ")
    expect_words_in_sight(tab, window)
  }

  tab.press("enter")
  expect_full_pay(tab)
}

// The widths are those on each side of a change in the layout, where his bubble is at its largest.
test "his words and the pad are in sight on carrying on, wherever the page was scrolled" {
  set_time_limit(120s)
  width = each(320, 401, 700, 701, 1099, 1100)
  tab = start_monday(width, 320, has_touch_screen: true)
  for height in [320, 360, 400, 440, 480, 560] {
    window = window_of(width, height)
    for interruption in Interruption.all {
      pause(tab, interruption)
      tab.resize(width, height)
      if interruption == :escape_key { tab.scroll_by(css(".stage"), 0.0, -1000.0) }
      if interruption == :tab_key { tab.scroll_by(css(".pad footer"), 0.0, 1000.0) }
      tab.press("enter")
      expect_words_in_sight(tab, window)
      expect is_inside(tab.bounding_box("Your pad"), window)
    }

    // Nor does reaching for the buttons under the pad hide his words.
    tab.press("enter")
    tab.scroll_by(css(".pad footer"), 0.0, 1000.0)
    expect_words_in_sight(tab, window)
    expect is_inside(tab.bounding_box(css(".bubble")), window)
    expect is_inside(tab.bounding_box("Pause"), window)
  }
}

// Monday in full, as a player would write it.
const monday_pad = scraps_in(monday).map(scrap => Text(scrap)).join(" ")

test "a double click or tap on Carry on leaves the pad as it was" {
  set_time_limit(120s)
  (width, height) = each((390, 844), (1280, 900))
  pointer = each(Pointer.mouse, Pointer.finger)
  tab = start_monday(width, height, has_touch_screen: pointer == :finger)
  rest = monday_pad.find_bytes("every") else panic("it's in the letter")
  tab.paste("Your pad", monday_pad[..rest])
  tab.press("escape")
  if pointer == :mouse {
    tab.double_click("Carry on")
  } else {
    button = middle_of(tab.bounding_box("Carry on"))
    press_at(tab, button, :finger)
    wait(150ms)
    press_at(tab, button, :finger)
  }

  write(tab, "every ")
  wait(40s)
  tab.paste("Your pad", monday_pad[rest + 6..])
  expect tab.value("Your pad") == monday_pad
  tab.press("enter")
  expect_full_pay(tab)
}

test "a double click on Carry on keeps the player's place, and a later click moves it" {
  tab = start_monday(1280, 900)
  write(tab, "dear babcock")
  for _ in "babcock".chars { tab.press("left") }
  tab.press("escape")
  tab.double_click("Carry on")
  write(tab, "captain ")
  expect tab.value("Your pad") == "dear captain babcock"

  wait(1s)
  pad = tab.bounding_box("Your pad")
  press_at(tab, (pad.x + 42.0, pad.y + 18.0), :mouse)
  write(tab, "my ")
  expect tab.value("Your pad") == "my dear captain babcock"
}

type Resumption = key(Text) | held_key(Text) | presses(Pointer, count: Int, gap: Duration)

const resumptions: List<Resumption> = [
  :key("enter"),
  :key("space"),
  :presses(:mouse, 1, 0ms),
  :presses(:mouse, 2, 450ms),
  :presses(:mouse, 3, 100ms),
  :presses(:finger, 1, 0ms),
  :presses(:finger, 2, 150ms),
  :held_key("space"),
  :held_key("enter"),
]

// A pointer goes for the button's corner, and wanders off it between presses.
fn resume(tab: BrowserTab, resumption: Resumption) {
  match resumption {
    :key(key) => tab.press(key)
    :held_key(key) => {
      tab.key_down(key)
      for _ in 0..2 { tab.key_repeat(key) }
      tab.key_up(key)
    }
    :presses(pointer, count, gap) => {
      button = tab.bounding_box("Carry on")
      for at in 0..count {
        if at > 0 { wait(gap) }
        press_at(tab, (button.x + 4.0 - 6.0 * F64(at), button.y + button.height - 4.0), pointer)
      }
    }
  }
}

test "however the player carries on, the pad and their place in it are as they were" {
  set_time_limit(120s)
  (width, height) = each((320, 320), (1280, 900))
  (before, selected, after) =
    each(("dear captain babcock i understand", "", ""), ("dear captain babcock ", "i", " un"))
  tab = start_monday(width, height)
  tab.paste("Your pad", before + after)
  for _ in after.chars { tab.press("left") }
  for at, resumption in resumptions {
    write(tab, selected)
    for _ in selected.chars { tab.press("shift+left") }
    pause(tab, Interruption.all[at % Interruption.all.size])
    wait(600ms)
    resume(tab, resumption)
    write(tab, "x")
    expect (resumption, tab.value("Your pad")) == (resumption, "{before}x{after}")
    tab.press("backspace")
    wait(600ms)
  }
}

test "however the player carries on, a finished letter isn't handed in" {
  set_time_limit(120s)
  tab = start_monday(320, 320)
  tab.paste("Your pad", monday_pad)
  wait(39s)
  for resumption in resumptions {
    expect tab.is_visible("Hand it in")
    pause(tab, :escape_key)
    wait(600ms)
    resume(tab, resumption)
    expect tab.is_focused("Your pad") and tab.value("Your pad") == monday_pad
  }

  tab.press("enter")
  expect_full_pay(tab)
}

test "a click that's aimed at Pause as he finishes still pauses" {
  set_time_limit(120s)
  tab = start_monday(each(320, 390, 1280), 844)
  rest = monday_pad.find_bytes("modest") else panic("it's in the letter")
  tab.paste("Your pad", monday_pad[..rest])
  wait(38s)
  button = middle_of(tab.bounding_box("Pause"))
  tab.hover("Pause")
  expect becomes_true(2s, () => tab.is_visible(role(:timer)))
  wait(200ms)
  press_at(tab, button, :mouse)
  wait(1m)
  expect tab.is_visible("Carry on")
  expect tab.stored(:local, "career") == saved_career()

  tab.click("Carry on")
  tab.paste("Your pad", monday_pad[rest..])
  tab.click("Hand it in")
  expect_full_pay(tab)
}

// Where "Pause" is in each of a range of windows. All that's beside it has to be whole and apart.
// 305 pixels is what a scrollbar leaves of 320.
fn places_of_pause(tab: BrowserTab) -> List<BoundingBox> {
  [305, 320, 361, 401, 460, 701, 1280].map(width => {
    tab.resize(width, 844)
    expect not tab.overflows_horizontally(css("html, .pad footer, .pad footer > *"))
    boxes = tab.bounding_boxes(css(".pad footer > *"))
    expect boxes.all(box => boxes.count(other => other.overlaps(box)) <= 1)
    tab.bounding_box("Pause")
  })
}

test "Pause stays where it is from his first word to the last second, and nothing crowds it" {
  set_time_limit(120s)
  tab = start_monday(1280, 844, has_touch_screen: each(false, true))
  places = places_of_pause(tab)
  for (time, last_call) in [(19s, ""), (19s, ""), (1250ms, "7 s left"), (6s, "1 s left")] {
    wait(time)
    expect tab.texts(role(:timer)).join("") == last_call
    expect tab.is_visible("Hand it in") == not last_call.is_empty()
    expect places_of_pause(tab) == places and tab.is_enabled("Pause")
  }
}

test "every way to pause works until the pad is taken, and none of them hands it in" {
  set_time_limit(120s)
  tab = start_monday(320, 320)
  tab.paste("Your pad", monday_pad)
  wait(39s)
  for interruption in Interruption.all.reversed() {
    wait(1s)
    time_left = tab.texts(role(:timer))
    pause(tab, interruption)
    wait(8s)
    tab.press("enter")
    expect tab.texts(role(:timer)) == time_left and tab.value("Your pad") == monday_pad
  }

  wait(4s)
  expect_full_pay(tab)
}
