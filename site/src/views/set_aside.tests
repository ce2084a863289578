import test_tabs { BrowserTab, css, open_blank_tab, open_tab, wait }
import ../helpers { open_saved, open_week, slip_rows, take_letter, teach }
import ../rules/phrases { Day }
import ../rules/samples { career_from_texts, saved_career }

with test_tabs

const week_notice = "Your saved week couldn't be read, so it was set aside."
const notebook_notice = "Miss Pym's notebook couldn't be read, so it was set aside."
const best_weeks_notice = "Your best weeks couldn't be read, so they were set aside."
const ledger_notice = "Your night school ledger couldn't be read, so it was set aside."

const sound_week = `{"seed":2,"pace":"stride","sheets":[]}`
const bad_week = `{"seed":2,"pace":"gallop","sheets":[]}`
const sound_records = `[{"pace":"stride","cents":512}]`
const bad_notebook = `{"lessons":[{"scrap":"A1","word":"you"}]}`

const sound_career = saved_career(records: [(:stride, 512)])
const career_with_bad_week = career_from_texts(week: bad_week, records: sound_records)

fn notices(tab: BrowserTab) -> List<Text> { tab.texts(css(".set-aside p")) }

test "a week that's set aside is named until another is started" {
  tab = open_saved(career_with_bad_week)
  expect notices(tab) == [week_notice] and tab.texts(css(".best")) == ["Best week: $5.12"]
  tab.click("Start the week")
  expect notices(tab) == []
  tab.reload()
  expect notices(tab) == []
}

test "a saved week that can't be read is set aside, and the best weeks are kept" {
  tab = open_week()
  saved =
    `{"week":{"seed":2,"pace":"sprint","sheets":[]},"records":[{"pace":"stride","cents":512}]}`
  tab.store(:local, "career", saved)
  tab.reload()
  expect tab.texts(css(".best")) == ["Best week: $5.12"]

  tab.click("Start the week")
  tab.click("Resign")
  tab.click("Walk out")
  tab.reload()
  expect tab.texts(css(".best")) == ["Best week: $5.12"]
  expect tab.stored(:local, "career.replaced") == saved
}

test "a notebook that's set aside is named until she's taught again, and the week goes on" {
  tab = open_saved(sound_career, notebook: bad_notebook)
  expect notices(tab) == [notebook_notice] and tab.is_visible("Monday: The sales pitch")
  teach(tab, "z", "zebra")
  expect notices(tab) == []
  tab.click("Forget z")
  expect notices(tab) == []
}

test "a damaged notebook is treated as blank" {
  tab = open_week()
  tab.store(:local, "notebook", `{"lessons":[{"scrap":"","word":"x"}]}`)
  tab.reload()
  expect tab.is_visible("0 of 5")
}

test "best weeks that are set aside are named, and don't take the week with them" {
  tab = open_saved(career_from_texts(week: sound_week, records: `[{"pace":"gallop","cents":512}]`))
  expect notices(tab) == [best_weeks_notice] and tab.is_visible("Monday: The sales pitch")
}

test "the last pace is read beside a bad week, and a bad one is passed over without a notice" {
  (saved, expected, pace) = each<(Str, List<Text>, Str)>(
    (
      `{"week":7,"last_pace":"stampede","records":[{"pace":"stroll","cents":999}]}`,
      [week_notice],
      "Stampede",
    ),
    (`{"last_pace":"gallop","records":[{"pace":"stroll","cents":999}]}`, [], "Stride"),
  )
  tab = open_saved(saved)
  expect notices(tab) == expected and tab.is_checked(pace)
  expect tab.texts(css(".pace:has([aria-label=Stroll]) .best")) == ["Best week: $9.99"]
}

test "a first visit says nothing" { expect notices(open_tab("/")) == [] }

type Health = absent | sound | damaged

fn saved_as(health: Health, absent: Str, sound: Str, damaged: Str) -> Text {
  match health {
    :absent => absent
    :sound => sound
    :damaged => damaged
  }
}

test "whatever was saved is either there or named, and dismissing that loses nothing more" {
  set_time_limit(120s)
  (week, records, lessons) = (each(Health.all), each(Health.all), each(Health.all))
  week_text = saved_as(week, "null", sound_week, bad_week)
  records_text = saved_as(records, "[]", sound_records, `[{"pace":"stride"}]`)
  notebook = saved_as(lessons, "\{}", `{"lessons":[{"scrap":"u","word":"you"}]}`, bad_notebook)
  tab = open_saved(career_from_texts(week: week_text, records: records_text), notebook: notebook)

  var expected = List<Text>()
  if week == :damaged { expected.push(week_notice) }
  if lessons == :damaged { expected.push(notebook_notice) }
  if records == :damaged { expected.push(best_weeks_notice) }
  expect notices(tab) == expected
  tab.reload()
  expect notices(tab) == expected

  if not expected.is_empty() { tab.click("Dismiss") }
  expect notices(tab) == []
  tab.reload()
  expect notices(tab) == []

  expect tab.is_visible("Take the letter") == (week == :sound)
  if week != :sound { tab.click("Start the week") }
  expect tab.count(css(".lesson")) == if lessons == :sound { 1 } else { 0 }
  tab.click("Resign")
  tab.click("Walk out")
  expect tab.count(css(".best")) == if records == :sound { 1 } else { 0 }
}

test "a save that's past reading names all that it could have held, and its text is kept" {
  set_time_limit(120s)
  saved = each("", "7", "[]", `{"week":{"seed":2,"pa`)
  tab = open_saved(saved, notebook: saved)
  expect notices(tab) == [week_notice, notebook_notice, best_weeks_notice, ledger_notice]
  tab.click("Dismiss")
  tab.click("Start the week")
  teach(tab, "z", "zebra")
  expect tab.stored(:local, "career.unread") == saved
  expect tab.stored(:local, "notebook.unread") == saved
}

test "a dismissal doesn't silence a later loss, even one with the same text" {
  tab = open_saved(career_with_bad_week)
  tab.click("Dismiss")
  tab.click("Start the week")
  tab.close()
  expect notices(open_saved(career_with_bad_week)) == [week_notice]
}

test "the notice is in sight in a short window" {
  tab = open_blank_tab()
  tab.resize(320, 400)
  tab.store(:local, "career", career_from_texts(week: sound_week, records: "7"))
  tab.visit("/")
  expect tab.bounding_box(css(".set-aside")).y >= 0.0
  expect not tab.overflows_horizontally(css("html"))
}

test "each notice stops only for something saved in its own place" {
  set_time_limit(120s)
  tab = open_saved("?", notebook: "?")
  tab.click("Start the week")
  expect notices(tab) == [notebook_notice, best_weeks_notice, ledger_notice]
  teach(tab, "z", "zebra")
  expect notices(tab) == [best_weeks_notice, ledger_notice]
  for day in Day.all {
    if day != :monday { expect notices(tab) == [best_weeks_notice] }
    take_letter(tab, "dear")
    tab.click(css("button.large"))
  }

  expect notices(tab) == []
  tab.click("Work another week")
  expect notices(tab) == []
}

test "a save that goes bad during a letter is named once the letter is in" {
  tab = open_saved(sound_career)
  tab.click("Take the letter")
  tab.store(:local, "career", career_from_texts(week: sound_week, records: "7"))
  expect notices(tab) == []
  wait(80s)
  expect notices(tab) == [best_weeks_notice]
}

test "a week that another tab begins stops the notice, and dismissing it late doesn't lose that" {
  tab = open_saved(career_with_bad_week)
  is_heard = each(true, false)
  tab.store(:local, "career", sound_career, is_heard: is_heard)
  if not is_heard { tab.click("Dismiss") }
  expect notices(tab) == []
  tab.reload()
  expect tab.is_visible("Monday: The sales pitch")
}

test "a notice stays dismissed for the visit when nothing can be saved" {
  tab = open_saved(career_with_bad_week, notebook: bad_notebook)
  tab.set_storage_full(true)
  (dismiss, start) = (css(".set-aside button"), css("button.large"))
  for step in each([dismiss, start], [start, dismiss]) { tab.click(step) }
  expect notices(tab) == [] and tab.is_visible("Monday: The sales pitch")
}

test "a ledger that's set aside is named until a letter is filed, and its text is kept" {
  saved = career_from_texts(
    week: sound_week,
    records: sound_records,
    ledger: `{"letters":[[{"word":"you"}]]}`,
  )
  tab = open_saved(saved)
  tab.reload()
  expect notices(tab) == [ledger_notice] and tab.is_visible("Monday: The sales pitch")
  take_letter(tab, "dear")
  expect notices(tab) == [] and tab.stored(:local, "career.replaced") == saved
  tab.reload()
  expect notices(tab) == []
}

test "a ledger that goes bad during a letter is named, though filing that letter replaces it" {
  tab = open_saved(sound_career)
  tab.click("Take the letter")
  tab.store(
    :local,
    "career",
    career_from_texts(week: sound_week, records: sound_records, ledger: "7"),
  )
  expect notices(tab) == []
  wait(80s)
  expect notices(tab) == [ledger_notice]
  tab.click("Dismiss")
  expect notices(tab) == []
}

test "the notice of a ledger that went bad during a letter outlasts the next, but not a reload" {
  set_time_limit(120s)
  tab = open_week()
  tab.click("Take the letter")
  tab.paste("Your pad", "dr")
  tab.store(:local, "career", `{"week":{"seed":2,"pace":"stride","sheets":[]},"ledger":7}`)
  wait(80s)
  expect notices(tab) == [ledger_notice]
  tab.click("On to Tuesday")
  take_letter(tab, "dr")
  expect notices(tab) == [ledger_notice]

  tab.reload()
  expect notices(tab) == []
  tab.click("Night school")
  expect slip_rows(tab) == ["dear dr door 2 8¢ dea dea"]
}

test "a ledger is either there or named, beside any week and best weeks, and takes neither" {
  set_time_limit(120s)
  (is_week_sound, are_records_sound) = (each(true, false), each(true, false))
  is_ledger_sound = each(true, false)
  saved = career_from_texts(
    week: if is_week_sound { sound_week } else { bad_week },
    records: if are_records_sound { sound_records } else { "7" },
    ledger: if is_ledger_sound { `{"letters":[[{"word":"we","scrap":"w"}]]}` } else { "null" },
  )
  tab = open_saved(saved)

  var expected = List<Text>()
  if not is_week_sound { expected.push(week_notice) }
  if not are_records_sound { expected.push(best_weeks_notice) }
  if not is_ledger_sound { expected.push(ledger_notice) }
  expect notices(tab) == expected and tab.is_visible("Take the letter") == is_week_sound

  if not is_week_sound { tab.click("Start the week") }
  tab.click("Resign")
  tab.click("Walk out")
  tab.reload()
  expect tab.count(css(".best")) == if are_records_sound { 1 } else { 0 }
  tab.click("Night school")
  expect slip_rows(tab) == if is_ledger_sound { ["we w was 1 3¢ we we"] } else { [] }
}
