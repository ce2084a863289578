import json
import random
import test_tabs { BrowserTab, css, open_tab, role, wait }
import ../helpers {
  advice_of, expect_table_fits, open_after_widest_letter, open_saved, open_school, open_week,
  slip_rows, take_letter, teach, vowelless_pads,
}
import ../rules/ledger { Jotting }
import ../rules/letter { compose }
import ../rules/samples { career_from_texts, saved_career, sheets_for }

with test_tabs

const slips_of_two_letters: List<Text> = [
  "trombones trmb tremble 2 14¢ tbo trom",
  "captain cptn constipation 2 10¢ capi capta",
  "that t the 2 10¢ ta tha",
  "dear dr door 2 8¢ dea dea",
  "department dept desperate 1 8¢ dpm depart",
  "customer cust custard 1 6¢ csor custome",
  "our or or 1 3¢ our our",
  "we w was 1 3¢ we we",
]

fn hand_in(tab: BrowserTab, pad: Str) {
  take_letter(tab, pad)
  tab.click(css("button.large"))
}

test "there are no slips before a letter is filed, and the dearest come first after two" {
  set_time_limit(120s)
  tab = open_week()
  tab.click("Night school")
  expect tab.is_visible("No slips yet. The ledger fills up as you hand letters in.")
  tab.click("Back to work")

  for pad in vowelless_pads { hand_in(tab, pad) }
  expect tab.texts(css("header li b")) == ["$0.48", "$0.62"]
  tab.click("Night school")
  expect slip_rows(tab) == slips_of_two_letters
}

test "it's reached from the title, each briefing and the payslip, and never during a letter" {
  set_time_limit(120s)
  days_taken = each(0..=5)
  tab = open_school(List.filled(days_taken, "dear"))
  expect tab.is_visible("No slips. She would get every word in the ledger right.")
    == (days_taken > 0)
  tab.click("Back to work")
  if days_taken < 5 {
    tab.click("Take the letter")
    expect not tab.is_visible("Night school")
    tab.press("escape")
    expect not tab.is_visible("Night school")
  } else {
    tab.click("Work another week")
    tab.click("Night school")
    tab.click("Back to work")
    expect tab.is_visible("Start the week")
  }
}

// Its notebooks have no pins.
fn week_from_before_night_school() -> Text {
  sheets = sheets_for(vowelless_pads).map(
    sheet => json.fill(
      `{"day":?,"tokens":?,"scraps":?,"notebook":{"lessons":[]}}`,
      sheet.day,
      sheet.tokens,
      sheet.scraps,
    )
  )
  `{"seed":2,"pace":"stride","sheets":[SHEETS]}`.replace("SHEETS", sheets.join(","))
}

test "a save from before night school has its letters' slips, and so does a damaged ledger's" {
  set_time_limit(120s)
  (ledger, notices) = each<(Str?, List<Text>)>(
    (none, []),
    ("[7]", ["Your night school ledger couldn't be read, so it was set aside."]),
  )
  tab = open_saved(career_from_texts(week: week_from_before_night_school(), ledger: ledger))
  for _ in 0..2 {
    tab.reload()
    expect tab.texts(css("header li b")) == ["$0.48", "$0.62"]
    tab.click("Night school")
    expect slip_rows(tab) == slips_of_two_letters and tab.texts(css(".set-aside p")) == notices
  }
}

test "a letter that's taken in two tabs at once is entered once" {
  set_time_limit(120s)
  first = open_school()
  first.click("Back to work")
  second = open_tab("/")
  second.set_frame_rate(10)
  first.click("Take the letter")
  first.paste("Your pad", "dr")
  take_letter(second, "dr")
  for tab in [first, second] {
    tab.click("On to Thursday")
    tab.click("Night school")
    expect slip_rows(tab)[..2]
      == ["trombones trmb tremble 2 14¢ tbo trom", "dear dr door 3 12¢ dea dea"]
  }
}

test "the slips outlast a resignation, without its goods and client, until ten more letters" {
  set_time_limit(120s)
  tab = open_school()
  tab.click("Back to work")
  tab.click("Resign")
  tab.click("Walk out")
  tab.click("Night school")
  expect slip_rows(tab) == slips_of_two_letters[2..]
  expect advice_of(tab) == ("dr dept cust or w", "", "$1.06 to $1.34")

  tab.click("Back to work")
  tab.click("Start the week")
  for _ in 0..5 { hand_in(tab, " ") }
  tab.click("Work another week")
  tab.click("Start the week")
  for _ in 0..3 { hand_in(tab, " ") }
  tab.click("Night school")
  expect slip_rows(tab) == slips_of_two_letters[2..]
  expect advice_of(tab) == ("dr dept cust or w", "", "$1.06 to $1.34")

  tab.click("Back to work")
  hand_in(tab, " ")
  tab.click("Night school")
  expect slip_rows(tab)
    == ["that t the 1 5¢ ta tha", "dear dr door 1 4¢ dea dea", "we w was 1 3¢ we we"]
  expect advice_of(tab) == ("dr w", "", "$0.60 to $0.67")
  teach(tab, "z", "zebra")
  expect advice_of(tab) == ("dr w", "", "$0.60 to $0.67")
}

test "teaching from a row brings the slips and their suggestions up to date" {
  tab = open_school()
  tab.click("Teach her t for that")
  expect slip_rows(tab)[0] == "the t that 6 24¢ th th"
  tab.click("Teach her t for the")
  expect tab.is_visible("“t” already means “that”. Have her forget that first.")
  tab.click("Forget t")
  expect slip_rows(tab) == slips_of_two_letters
}

test "a slip isn't taught once the advice has filled her notebook, and she says why" {
  set_time_limit(120s)
  tab = open_week()
  for pad in vowelless_pads { hand_in(tab, pad) }
  tab.click("Night school")
  tab.click("Take the advice")
  tab.click("Teach her w for we")
  expect tab.is_visible("Her notebook is full. Have her forget something first.")
  expect slip_rows(tab)
    == ["that t the 2 10¢ ta tha", "our or or 1 3¢ our our", "we w was 1 3¢ we we"]
}

test "a lesson changes a slip's easy scrap only by giving it to another word" {
  set_time_limit(120s)
  tab = open_school()
  expect tab.texts(css("thead th"))[5..] == ["Shortest", "Easy", "Keep yours?"]
  teach(tab, "z", "trombones")
  expect slip_rows(tab)[0] == "trombones trmb tremble 2 14¢ z trom"

  teach(tab, "trom", "trousers")
  teach(tab, "our", "hour")
  expect tab.texts(css(".easy"))
    == ["tromb", "capta", "tha", "dea", "depart", "custome", "no easy scrap", "we"]
}

test "a pin is saved, comes off again, and goes when its lesson is forgotten" {
  tab = open_school([])
  teach(tab, "z", "zebra")
  teach(tab, "q", "queen")
  for pin in ["Pin z", "Pin q", "Pin q"] { tab.click(pin) }
  tab.reload()
  tab.click("Night school")
  expect ["Pin z", "Pin q"].map(pin => tab.attribute(pin, "aria-pressed"))
    == [some("true"), some("false")]

  tab.click("Back to work")
  tab.click("Forget z")
  teach(tab, "z", "zebra")
  tab.click("Night school")
  expect tab.attribute("Pin z", "aria-pressed") == "false"
}

test "it's the office after dark, and the day comes back with the work" {
  tab = open_school([])
  expect tab.name_of(role(:img)).starts_with("The office is dark but for one lamp.")
  tab.click("Back to work")
  expect tab.name_of(role(:img)).starts_with("Mr Bellows")
}

fn tab_to(tab: BrowserTab, label: Str, key: Str = "tab") {
  for _ in 0..40 {
    if not tab.is_focused(label) { tab.press(key) }
  }

  expect tab.is_focused(label)
}

test "all of it can be worked from the keyboard, which keeps its place when a button goes" {
  set_time_limit(120s)
  tab = open_school()
  tab.click("Back to work")
  tab_to(tab, "Night school", key: "shift+tab")
  tab.press("enter")
  tab_to(tab, "Teach her w for we")
  tab.press("enter")
  expect tab.count(css(".slips :focus")) == 1
  tab_to(tab, "Pin w", key: "shift+tab")
  tab.press("space")
  tab_to(tab, "Take the advice", key: "shift+tab")
  tab.press("enter")
  expect tab.is_focused(css(".advice")) and advice_of(tab) == ("", "", "$1.53")

  tab_to(tab, "Start the drill")
  for key in ["enter", "t", "a", "space"] { tab.press(key) }
  expect tab.is_visible("1 of 3 done")
  tab_to(tab, "Back to work", key: "shift+tab")
  tab.press("enter")
  expect tab.is_focused("Take the letter")
}

test "it fits from 320 pixels wide, even with the longest scraps" {
  set_time_limit(120s)
  tab = open_school(["dear " + "c".repeat(995), vowelless_pads[1]])
  tab.resize(each(320, 700, 800), 400)
  teach(tab, "w".repeat(24), "m".repeat(24))
  expect not tab.overflows_horizontally(css("html"))
  tab.click("Take the advice")
  expect not tab.overflows_horizontally(css("html"))
  tab.click("Start the drill")
  tab.paste(css(".drill input"), "q".repeat(200) + " ")
  expect not tab.overflows_horizontally(css("html"))
  tab.click("Back to work")
  expect not tab.overflows_horizontally(css("html"))
}

test "every slip's easy scrap and button is in sight, from 320 pixels wide" {
  set_time_limit(120s)
  expect_table_fits(open_school(), 8)
}

test "the slips' easy scraps and buttons are in sight with the longest words and scraps" {
  set_time_limit(120s)
  tab = open_after_widest_letter()
  tab.click("Night school")
  expect_table_fits(tab, 2)
}

// Ten long letters, in which every word is misread from a scrap of its own.
test "the longest list of slips can be read to its end" {
  set_time_limit(120s)
  letters = List.filled_by(10, seed => {
    tokens = compose(seed, if seed % 2 == 0 { :thursday } else { :friday })
    List.filled_by(tokens.size, at => {
      Jotting { word: tokens[at].word, scrap: "q" + "x".repeat(seed + 1) + "z".repeat(at) }
    })
  })

  tab = open_saved(saved_career(ledger: letters))
  tab.click("Night school")
  jottings = letters.flatten()
  expect jottings.size > 400 and tab.count(css(".advice li")) == 5

  var listed = List<Text>()
  for page in 0..jottings.size.ceil_div(25) {
    if page > 0 { tab.press_in("Next page", "enter") }
    listed += slip_rows(tab).map(row => row.words().list()[..2].map(word => Text(word)).join(" "))
  }

  in_order = jottings.sorted_by(it => (min(0, it.scrap.size - it.word.size), it.word, it.scrap))
  expect listed == in_order.map(it => "{it.word} {it.scrap}")
}

test "nothing that's done at night school changes the letters, the ledger or a best week" {
  set_time_limit(120s)
  var rng = random.new(each(0..3))
  saved = saved_career(sheets_for(vowelless_pads), records: [(:stride, 512)])
  tab = open_saved(saved)
  tab.click("Night school")
  for _ in 0..20 {
    buttons = tab.count(css(".school section button"))
    tab.focus(css(".school"))
    for _ in 0..2 + rng.below(buttons + 3) { tab.press("tab") }
    if tab.count(css(".school section :focus")) == 1 { tab.press("enter") }
    expect tab.stored(:local, "career") == saved
  }

  expect tab.stored(:local, "notebook") is not none
}
