import test_tabs { BrowserTab, css, wait }
import ../helpers { clipped_pad, open_school, slip_rows }

with test_tabs

const box = css(".drill input")

fn call(tab: BrowserTab) -> Text { tab.texts(css(".call")).join("") }

fn outcome(tab: BrowserTab) -> Text { tab.texts(css(".outcome p")).join(" ") }

fn saves(tab: BrowserTab) -> List<Text?> {
  ["career", "notebook", "dismissed"].map(key => tab.stored(:local, key))
}

test "there's nothing to drill before a letter is filed" {
  tab = open_school([])
  expect tab.is_visible("There's nothing to drill.") and not tab.is_visible("Start the drill")
}

test "missed words come round again, and the drill leaves the slips and the saves alone" {
  set_time_limit(120s)
  last_key = each("space", "enter")
  tab = open_school()
  before = (slip_rows(tab), saves(tab))
  tab.click("Start the drill")
  expect tab.is_focused(box) and slip_rows(tab) == []

  for (called, scrap, typed, shortest) in [
    ("trombones", "trmb", "tremble", "tbo"),
    ("captain", "captain", "captain", "capi"),
    ("that", "ta", "that", ""),
    ("dear", "de'a", "dear", ""),
    ("department", "DPM", "department", ""),
    ("customer", "csor", "customer", ""),
    ("our", "our", "our", ""),
    ("we", "we", "we", ""),
    ("Again: trombones", "tbo", "trombones", ""),
    ("Again: captain", "capi", "captain", ""),
  ] {
    expect call(tab) == called and tab.value(box) == ""
    tab.type(box, scrap)
    tab.press(last_key)
    expect tab.texts(css(".outcome .typewritten")) == [typed]
    expect tab.texts(css(".outcome .suggestion")).join("") == shortest
    expect tab.count(css(".outcome .done")) == if shortest.is_empty() { 1 } else { 0 }
  }

  // Another key, out of habit, doesn't take the score away.
  tab.press(last_key)
  expect call(tab) == "You got 6 of 8 first time."
  tab.click("Back to your slips")
  expect (slip_rows(tab), saves(tab)) == before
}

test "the drill waits for a scrap, can be stopped, and then starts afresh" {
  set_time_limit(120s)
  tab = open_school()
  tab.click("Start the drill")
  for key in ["space", "enter", "'", "space"] { tab.press(key) }
  wait(2m)
  expect call(tab) == "trombones" and outcome(tab) == ""

  tab.paste(box, "tbo captain t")
  expect call(tab) == "that" and tab.value(box) == "t" and tab.is_visible("1 of 8 done")
  expect outcome(tab)
    == "You wrote captain, and she types captain. Right, but too long. The shortest for “captain” is capi. The easy one is capta."

  if each(true, false) { tab.press("escape") } else { tab.click("Stop the drill") }
  expect tab.is_focused("Start the drill")
  tab.press("enter")
  expect call(tab) == "trombones" and tab.is_visible("0 of 8 done")
}

test "a lesson from another tab changes the scrap that's shown, and that one works" {
  tab = open_school(["dr"])
  tab.click("Start the drill")
  tab.paste(box, "dr ")
  expect tab.texts(css(".suggestion")) == ["dea"]
  tab.store(:local, "notebook", `{"lessons":[{"scrap":"dea","word":"dealer"}]}`)
  expect tab.texts(css(".suggestion")) == ["der"]
  tab.paste(box, "der ")
  expect call(tab) == "You got 0 of 1 first time."
}

// Writes a scrap, and returns the ones that are then suggested.
fn hints_after(tab: BrowserTab, scrap: Str) -> Text {
  tab.paste(box, "{scrap} ")
  tab.texts(css(".again .handwriting")).join(" ")
}

test "the easy scrap follows the shortest unless they're the same, and finishes its word" {
  set_time_limit(120s)
  tab = open_school()
  tab.click("Start the drill")
  for (scrap, hints) in [
    ("trmb", "tbo trom"),
    ("captain", "capi capta"),
    ("tha", ""),
    ("dr", "dea"),
    ("depart", ""),
    ("custome", ""),
    ("or", "our"),
    ("we", ""),
    ("trom", ""),
    ("capta", ""),
    ("dea", ""),
    ("our", ""),
  ] {
    expect hints_after(tab, scrap) == hints
    expect tab.count(css(".outcome .done")) == if hints.is_empty() { 1 } else { 0 }
  }

  expect call(tab) == "You got 4 of 8 first time."
}

test "an easy scrap that's the whole word is left out, and one that a lesson spoils runs on" {
  set_time_limit(120s)
  tab = open_school([clipped_pad])
  tab.click("Start the drill")
  expect hints_after(tab, "req") == "rqis"
  expect hints_after(tab, "fore") == "fem forem"
  tab.store(:local, "notebook", `{"lessons":[{"scrap":"forem","word":"forest"}]}`)
  expect tab.texts(css(".easy")) == ["forema"]
}
