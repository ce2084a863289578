import test_tabs { BrowserTab, css, role, wait }
import ../helpers {
  middle_of, open_saved, open_week, press_at, take_letter, untidy_pad, vowelless_pads,
}
import ../rules/letter { compose }
import ../rules/samples { saved_career, sheet_of, sheets_for }
import ../rules/tally { Grade }

with test_tabs

// Monday earns 58 cents. "Dear" earns 2 on each day, and 1 more when it's written "dea".
fn work_week(tab: BrowserTab) {
  for (pad, onward) in [
    (untidy_pad, "On to Tuesday"),
    ("dear", "On to Wednesday"),
    ("dea cptn", "On to Thursday"),
    (" ", "On to Friday"),
    ("dea", "Collect your pay"),
  ] {
    take_letter(tab, pad)
    tab.click(onward)
  }
}

test "a whole week ends with a payslip, its letters and a record" {
  set_time_limit(120s)
  tab = open_week()
  work_week(tab)
  expect tab.texts(css("td:last-child")) == ["$0.58", "$0.02", "$0.03", "$0.00", "$0.03"]
  expect tab.texts(css("tbody tr"))[0] == "Mon 25 of 29 Sent anyway $0.58"
  expect tab.texts(css(".total")) == ["Total $0.66"]
  expect tab.is_visible("That's your best week at a stride.")

  tab.reload()
  expect tab.count(css(".misread")) == 0
  tab.click(role(:tab, "Wed"))
  expect tab.texts(css(".misread .typed")) == ["Constipation"]

  expect tab.is_visible("Another week clears these five letters.")
  tab.click("Work another week")
  expect tab.texts(css(".best")) == ["Best week: $0.66"]
}

test "a week that paid nothing is compared with the record" {
  sheets = Day.all.map(day => sheet_of(day, "", ""))
  tab = open_saved(saved_career(sheets, records: [(:stride, 512)]))
  expect tab.is_visible("Five letters, and not one word. Remarkable.")
  expect tab.is_visible("Your best week at a stride paid $5.12.")
}

// Monday to Thursday, which earn 16 cents between them.
const four_short_letters = Day.all[..4].map(day => sheet_of(day, "The", "t"))

test "a record gives way only to a better week at its own pace" {
  set_time_limit(120s)
  (before, after) = each((17, "$0.18"), (18, "$0.18"), (19, "$0.19"))
  tab = open_saved(saved_career(four_short_letters, records: [(:stroll, 999), (:stride, before)]))
  take_letter(tab, "dear")
  tab.click("Collect your pay")
  expect tab.texts(css(".total")) == ["Total $0.18"]
  expect tab.is_visible("That's your best week at a stride.") == (before <= 18)
  tab.click("Work another week")
  tab.reload()
  expect tab.texts(css(".best")) == ["Best week: $9.99", "Best week: {after}"]
}

test "a second tab's Friday letter changes neither the week's pay nor the record" {
  set_time_limit(120s)
  first = open_saved(saved_career(four_short_letters, records: [(:stroll, 999), (:stride, 3)]))
  second = test_tabs.open_tab("/")
  second.set_frame_rate(10)
  first.click("Take the letter")
  first.paste("Your pad", "dear")
  wait(1s)
  take_letter(second, "dea")
  second.click("Collect your pay")
  expect second.texts(css(".total")) == ["Total $0.18"]
  second.click("Work another week")
  expect second.texts(css(".best")) == ["Best week: $9.99", "Best week: $0.18"]
}

fn his_look(tab: BrowserTab) -> Text {
  tab.name_of(css(".stage svg")).cut('.').0.replace("Mr Bellows ", "")
}

test "he's furious at one letter in full and four blank pads, and beams at five in full" {
  set_time_limit(120s)
  (days_in_full, look) = each((1, "is red in the face"), (5, "beams"))
  tab = open_week()
  for day in Day.all {
    in_full = compose(2, day).map(token => Text(token.word)).join(" ")
    take_letter(tab, if Int(day) < days_in_full { in_full } else { " " })
    tab.click(css("button.large"))
  }

  if days_in_full == 1 { expect tab.texts(css(".total")) == ["Total $0.58"] }
  expect his_look(tab) == look
}

test "his look at a payslip goes by the week's words, and not by the average of its letters" {
  set_time_limit(120s)
  (right, extra, look) = each(
    (81, 0, "beams"),
    (80, 0, "stands by"),
    (56, 0, "stands by"),
    (55, 0, "is red in the face"),
    (96, 70, "is red in the face"),
  )

  // Monday has 96 of the week's 100 words. The other four days each have one, which is right.
  sheets = Day.all.map(day => {
    (said, written) = if day == :monday { (96, right + extra) } else { (1, 1) }
    sheet_of(day, "the ".repeat(said), "t ".repeat(written))
  })

  expect his_look(open_saved(saved_career(sheets))) == look
}

// Monday's and Tuesday's vowelless pads, and then three blank ones.
const five_letters = sheets_for(vowelless_pads + List.filled(3, Text("")))

test "a second tap on Collect your pay doesn't throw the payslip away" {
  set_time_limit(120s)
  tab = open_saved(saved_career(five_letters[..4]), has_touch_screen: true)
  tab.resize(390, 844)
  tab.set_frame_rate(4)
  take_letter(tab, " ")
  tab.scroll_by(css(".letter"), 0.0, middle_of(tab.bounding_box("Collect your pay")).1 - 705.0)
  tab.tap("Collect your pay")

  button = middle_of(tab.bounding_box("Work another week"))
  for gap in [700ms, 800ms] {
    wait(gap)
    press_at(tab, button, :finger)
    expect tab.texts(css(".total")) == ["Total $1.10"] and tab.count(role(:tab)) == 5
  }

  wait(1s)
  press_at(tab, button, :finger)
  expect tab.is_visible("Start the week") and tab.texts(css(".best")) == ["Best week: $1.10"]
}

type Arrival = collected | reloaded | from_night_school | filed_elsewhere | replaced | refused

test "however a payslip comes up, it can't be left for two seconds" {
  set_time_limit(120s)
  arrival = Arrival.all[each(0..Arrival.all.size)]
  days_taken = if arrival is :collected | :filed_elsewhere { 4 } else { 5 }
  tab = open_saved(saved_career(five_letters[..days_taken]))
  wait(1m)
  other_week = saved_career(five_letters, seed: 3)
  match arrival {
    :collected => {
      take_letter(tab, " ")
      tab.click("Collect your pay")
    }
    :reloaded => tab.reload()
    :from_night_school => {
      tab.click("Night school")
      tab.click("Back to work")
    }
    :filed_elsewhere => tab.store(:local, "career", saved_career(five_letters))
    :replaced => tab.store(:local, "career", other_week)

    // This tab slept through a whole week in another, and hears of it only as it tries to leave.
    :refused => {
      tab.store(:local, "career", other_week, is_heard: false)
      tab.click("Work another week")
    }
  }

  expect tab.is_disabled("Work another week")
  wait(1900ms)
  expect tab.is_disabled("Work another week")
  wait(200ms)
  expect tab.is_enabled("Work another week")
  tab.click("Work another week")
  expect tab.is_visible("Start the week")
}

// The table scrolls inside its sheet, so the page can fit the window while a column is cut off.
fn expect_payslip_is_whole(tab: BrowserTab) {
  heading = tab.bounding_box(css("h2"))
  cells = tab.bounding_boxes(css("th, td"))
  expect cells.size == 24
  expect cells.filter(
    cell => cell.x < heading.x - 0.5 or cell.x + cell.width > heading.x + heading.width + 0.5
  ) == []
  expect not tab.overflows_horizontally(css("html, th, td, div:has(> table)"))
}

test "the payslip's pay isn't cut off on a narrow phone" {
  tab = open_saved(saved_career(five_letters))
  tab.resize(320, 700)
  wait(1s)
  expect tab.texts(css("tbody tr"))[..2]
    == ["Mon 22 of 29 Sent anyway $0.48", "Tue 27 of 32 Sent anyway $0.62"]
  expect_payslip_is_whole(tab)
}

// Each column is as wide as its widest cell. So this has every verdict, and more words and pay than
// any real letter. 305 pixels is what a scrollbar leaves of 320, and a touch screen has larger
// type.
test "every column of the payslip is whole at every width, whatever the verdicts and the pay" {
  set_time_limit(120s)
  counts = [(40, 40), (36, 40), (250, 400), (20, 40), (0, 40)]
  sheets = Day.all.map(day => {
    (right, said) = counts[Int(day)]
    sheet_of(day, "the ".repeat(said), "t ".repeat(right))
  })

  tab = open_saved(saved_career(sheets), has_touch_screen: each(false, true))
  wait(1s)
  expect tab.texts(css("td:nth-child(3)")) == Grade.all.map(grade => Text(grade.stamp))
  expect tab.texts(css("tbody tr"))[2] == "Wed 250 of 400 Sent anyway $10.00"
  for width in [305, 320, 340, 360, 400, 401, 460, 768, 899, 900, 1280] {
    tab.resize(width, 700)
    expect_payslip_is_whole(tab)
  }
}
