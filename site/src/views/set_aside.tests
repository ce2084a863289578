import test_tabs { BrowserTab, css, open_blank_tab, open_tab }
import ../helpers { take_letter, teach }

with test_tabs

const week_notice = "Your saved week couldn't be read, so it was set aside."
const notebook_notice = "Miss Pym's notebook couldn't be read, so it was set aside."
const best_weeks_notice = "Your best weeks couldn't be read, so they were set aside."

const sound_week = `{"seed":2,"pace":"stride","sheets":[]}`
const bad_week = `{"seed":2,"pace":"gallop","sheets":[]}`
const sound_records = `[{"pace":"stride","cents":512}]`
const bad_notebook = `{"lessons":[{"scrap":"A1","word":"you"}]}`

fn career_of(week: Str, records: Str) -> Text { "\{\"week\":{week},\"records\":{records}}" }

fn open_with(career: Str?, notebook: Str?) -> BrowserTab {
  tab = open_blank_tab()
  tab.store(:local, "career", career)
  tab.store(:local, "notebook", notebook)
  tab.store(:local, "muted", "true")
  tab.visit("/")
  tab.set_frame_rate(10)
  tab
}

fn notices(tab: BrowserTab) -> List<Text> { tab.texts(css(".set-aside p")) }

test "a week that's set aside is named until another is started" {
  tab = open_with(career_of(bad_week, sound_records), none)
  expect notices(tab) == [week_notice] and tab.texts(css(".best")) == ["Best week: $5.12"]
  tab.click("Start the week")
  expect notices(tab) == []
  tab.reload()
  expect notices(tab) == []
}

test "a notebook that's set aside is named until she's taught again, and the week goes on" {
  tab = open_with(career_of(sound_week, sound_records), bad_notebook)
  expect notices(tab) == [notebook_notice] and tab.is_visible("Monday: The sales pitch")
  teach(tab, "z", "zebra")
  expect notices(tab) == []
  tab.click("Forget z")
  expect notices(tab) == []
}

test "best weeks that are set aside are named, and don't take the week with them" {
  tab = open_with(career_of(sound_week, `[{"pace":"gallop","cents":512}]`), none)
  expect notices(tab) == [best_weeks_notice] and tab.is_visible("Monday: The sales pitch")
}

test "a first visit says nothing" { expect notices(open_tab("/")) == [] }
