// Pausing a dictation and carrying on. in_sight.tests has what can be seen after a pause.
import test_tabs { BoundingBox, BrowserTab, becomes_true, css, role, wait }
import ../helpers {
  Interruption, Pointer, expect_full_pay, middle_of, monday, open_week, pause, press_at,
  start_monday, write,
}
import ../rules/samples { saved_career }
import ../rules/scrap { scraps_in }

with test_tabs

test "a pause stops the clock, hides his words and locks the pad" {
  tab = open_week()
  tab.click("Take the letter")
  wait(3500ms)
  tab.type("Your pad", "dr ")
  match each("key", "button", "blur") {
    "key" => tab.press("escape")
    "button" => tab.click("Pause")
    else => tab.click(css("h1"))
  }

  wait(5m)
  expect tab.count(css(".word")) == 0 and tab.is_disabled("Your pad")
  tab.click("Carry on")
  expect tab.texts(css(".word")) == ["Dear", "Captain"]
  expect tab.is_focused("Your pad") and tab.value("Your pad") == "dr "
}

test "he stops in mid-stride for a pause, and Pause is greyed out" {
  tab = open_week()
  tab.click("Take the letter")
  wait(4s)
  tab.press("escape")
  expect tab.texts(css(".bubble")) == ["Well? I haven't got all day."]
  expect tab.name_of(role(:img)).starts_with("Mr Bellows has stopped in mid-stride.")
  expect tab.is_disabled("Pause")
}

// Monday in full, as a player would write it.
const monday_pad = scraps_in(monday).map(scrap => Text(scrap)).join(" ")

test "a double click or tap on Carry on leaves the pad as it was" {
  set_time_limit(120s)
  (width, height) = each((390, 844), (1280, 900))
  pointer = each(Pointer.mouse, Pointer.finger)
  tab = start_monday(width, height, has_touch_screen: pointer == :finger)
  rest = monday_pad.find_bytes("every") else panic("it's in the letter")
  tab.paste("Your pad", monday_pad[..rest])
  tab.press("escape")
  if pointer == :mouse {
    tab.double_click("Carry on")
  } else {
    button = middle_of(tab.bounding_box("Carry on"))
    press_at(tab, button, :finger)
    wait(150ms)
    press_at(tab, button, :finger)
  }

  write(tab, "every ")
  wait(40s)
  tab.paste("Your pad", monday_pad[rest + 6..])
  expect tab.value("Your pad") == monday_pad
  tab.press("enter")
  expect_full_pay(tab)
}

test "a double click on Carry on keeps the player's place, and a later click moves it" {
  tab = start_monday(1280, 900)
  write(tab, "dear babcock")
  for _ in "babcock".chars { tab.press("left") }
  tab.press("escape")
  tab.double_click("Carry on")
  write(tab, "captain ")
  expect tab.value("Your pad") == "dear captain babcock"

  wait(1s)
  pad = tab.bounding_box("Your pad")
  press_at(tab, (pad.x + 42.0, pad.y + 18.0), :mouse)
  write(tab, "my ")
  expect tab.value("Your pad") == "my dear captain babcock"
}

type Resumption = key(Text) | held_key(Text) | presses(Pointer, count: Int, gap: Duration)

const resumptions: List<Resumption> = [
  :key("enter"),
  :key("space"),
  :presses(:mouse, 1, 0ms),
  :presses(:mouse, 2, 450ms),
  :presses(:mouse, 3, 100ms),
  :presses(:finger, 1, 0ms),
  :presses(:finger, 2, 150ms),
  :held_key("space"),
  :held_key("enter"),
]

// A pointer goes for the button's corner, and wanders off it between presses.
fn resume(tab: BrowserTab, resumption: Resumption) {
  match resumption {
    :key(key) => tab.press(key)
    :held_key(key) => {
      tab.key_down(key)
      for _ in 0..2 { tab.key_repeat(key) }
      tab.key_up(key)
    }
    :presses(pointer, count, gap) => {
      button = tab.bounding_box("Carry on")
      for at in 0..count {
        if at > 0 { wait(gap) }
        press_at(tab, (button.x + 4.0 - 6.0 * F64(at), button.y + button.height - 4.0), pointer)
      }
    }
  }
}

test "however the player carries on, the pad and their place in it are as they were" {
  set_time_limit(120s)
  (width, height) = each((320, 320), (1280, 900))
  (before, selected, after) =
    each(("dear captain babcock i understand", "", ""), ("dear captain babcock ", "i", " un"))
  tab = start_monday(width, height)
  tab.paste("Your pad", before + after)
  for _ in after.chars { tab.press("left") }
  for at, resumption in resumptions {
    write(tab, selected)
    for _ in selected.chars { tab.press("shift+left") }
    pause(tab, Interruption.all[at % Interruption.all.size])
    wait(600ms)
    resume(tab, resumption)
    write(tab, "x")
    expect (resumption, tab.value("Your pad")) == (resumption, "{before}x{after}")
    tab.press("backspace")
    wait(600ms)
  }
}

test "however the player carries on, a finished letter isn't handed in" {
  set_time_limit(120s)
  tab = start_monday(320, 320)
  tab.paste("Your pad", monday_pad)
  wait(39s)
  for resumption in resumptions {
    expect tab.is_visible("Hand it in")
    pause(tab, :escape_key)
    wait(600ms)
    resume(tab, resumption)
    expect tab.is_focused("Your pad") and tab.value("Your pad") == monday_pad
  }

  tab.press("enter")
  expect_full_pay(tab)
}

test "a click that's aimed at Pause as he finishes still pauses" {
  set_time_limit(120s)
  tab = start_monday(each(320, 390, 1280), 844)
  rest = monday_pad.find_bytes("modest") else panic("it's in the letter")
  tab.paste("Your pad", monday_pad[..rest])
  wait(38s)
  button = middle_of(tab.bounding_box("Pause"))
  tab.hover("Pause")
  expect becomes_true(2s, () => tab.is_visible(role(:timer)))
  wait(200ms)
  press_at(tab, button, :mouse)
  wait(1m)
  expect tab.is_visible("Carry on")
  expect tab.stored(:local, "career") == saved_career()

  tab.click("Carry on")
  tab.paste("Your pad", monday_pad[rest..])
  tab.click("Hand it in")
  expect_full_pay(tab)
}

// Where "Pause" is in each of a range of windows. All that's beside it has to be whole and apart.
// 305 pixels is what a scrollbar leaves of 320.
fn places_of_pause(tab: BrowserTab) -> List<BoundingBox> {
  [305, 320, 361, 401, 460, 701, 1280].map(width => {
    tab.resize(width, 844)
    expect not tab.overflows_horizontally(css("html, .pad footer, .pad footer > *"))
    boxes = tab.bounding_boxes(css(".pad footer > *"))
    expect boxes.all(box => boxes.count(other => other.overlaps(box)) <= 1)
    tab.bounding_box("Pause")
  })
}

test "Pause stays where it is from his first word to the last second, and nothing crowds it" {
  set_time_limit(120s)
  tab = start_monday(1280, 844, has_touch_screen: each(false, true))
  places = places_of_pause(tab)
  for (time, last_call) in [(19s, ""), (19s, ""), (1250ms, "7 s left"), (6s, "1 s left")] {
    wait(time)
    expect tab.texts(role(:timer)).join("") == last_call
    expect tab.is_visible("Hand it in") == not last_call.is_empty()
    expect places_of_pause(tab) == places and tab.is_enabled("Pause")
  }
}

test "every way to pause works until the pad is taken, and none of them hands it in" {
  set_time_limit(120s)
  tab = start_monday(320, 320)
  tab.paste("Your pad", monday_pad)
  wait(39s)
  for interruption in Interruption.all.reversed() {
    wait(1s)
    time_left = tab.texts(role(:timer))
    pause(tab, interruption)
    wait(8s)
    tab.press("enter")
    expect tab.texts(role(:timer)) == time_left and tab.value("Your pad") == monday_pad
  }

  wait(4s)
  expect_full_pay(tab)
}
