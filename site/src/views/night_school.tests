import test_tabs { BrowserTab, css, open_tab, role, wait }
import ../helpers {
  advice_of, old_week, open_school, open_week, slip_rows, take_letter, teach, vowelless_pads,
}

with test_tabs

const slips_of_two_letters: List<Text> = [
  "trombones trmb tremble 2 14¢ tbo",
  "captain cptn constipation 2 10¢ capi",
  "that t the 2 10¢ ta",
  "dear dr door 2 8¢ dea",
  "department dept desperate 1 8¢ dpm",
  "customer cust custard 1 6¢ csor",
  "our or or 1 3¢ our",
  "we w was 1 3¢ we",
]

fn hand_in(tab: BrowserTab, pad: Str) {
  take_letter(tab, pad)
  tab.click(css("button.large"))
}

test "there are no slips before a letter is filed, and the dearest come first after two" {
  set_time_limit(120s)
  tab = open_week()
  tab.click("Night school")
  expect tab.is_visible("No slips yet. The ledger fills up as you hand letters in.")
  tab.click("Back to work")

  for pad in vowelless_pads { hand_in(tab, pad) }
  expect tab.texts(css("header li b")) == ["$0.48", "$0.62"]
  tab.click("Night school")
  expect slip_rows(tab) == slips_of_two_letters
}

test "it's reached from the title, each briefing and the payslip, and never during a letter" {
  set_time_limit(120s)
  days_taken = each(0..=5)
  tab = open_school(List.filled(days_taken, "dear"))
  expect tab.is_visible("No slips. She would get every word in the ledger right.")
    == (days_taken > 0)
  tab.click("Back to work")
  if days_taken < 5 {
    tab.click("Take the letter")
    expect not tab.is_visible("Night school")
    tab.press("escape")
    expect not tab.is_visible("Night school")
  } else {
    tab.click("Work another week")
    tab.click("Night school")
    tab.click("Back to work")
    expect tab.is_visible("Start the week")
  }
}

test "a save from before night school has its letters' slips, and so does a damaged ledger's" {
  set_time_limit(120s)
  (ledger, notices) = each(
    ("", List<Text>()),
    (`,"ledger":[7]`, ["Your night school ledger couldn't be read, so it was set aside."]),
  )
  tab = open_week()
  tab.store(:local, "career", "\{\"week\":{old_week(vowelless_pads)}{ledger}}")
  for _ in 0..2 {
    tab.reload()
    expect tab.texts(css("header li b")) == ["$0.48", "$0.62"]
    tab.click("Night school")
    expect slip_rows(tab) == slips_of_two_letters and tab.texts(css(".set-aside p")) == notices
  }
}

test "a letter that's taken in two tabs at once is entered once" {
  set_time_limit(120s)
  first = open_school()
  first.click("Back to work")
  second = open_tab("/")
  second.set_frame_rate(10)
  first.click("Take the letter")
  first.paste("Your pad", "dr")
  take_letter(second, "dr")
  for tab in [first, second] {
    tab.click("On to Thursday")
    tab.click("Night school")
    expect slip_rows(tab)[..2] == ["trombones trmb tremble 2 14¢ tbo", "dear dr door 3 12¢ dea"]
  }
}

test "the slips outlast a resignation, without its goods and client, until ten more letters" {
  set_time_limit(120s)
  tab = open_school()
  tab.click("Back to work")
  tab.click("Resign")
  tab.click("Walk out")
  tab.click("Night school")
  expect slip_rows(tab) == slips_of_two_letters[2..]
  expect advice_of(tab) == ("dr dept cust or w", "", "$1.06 to $1.34")

  tab.click("Back to work")
  tab.click("Start the week")
  for _ in 0..5 { hand_in(tab, " ") }
  tab.click("Work another week")
  tab.click("Start the week")
  for _ in 0..3 { hand_in(tab, " ") }
  tab.click("Night school")
  expect slip_rows(tab) == slips_of_two_letters[2..]
  expect advice_of(tab) == ("dr dept cust or w", "", "$1.06 to $1.34")

  tab.click("Back to work")
  hand_in(tab, " ")
  tab.click("Night school")
  expect slip_rows(tab) == ["that t the 1 5¢ ta", "dear dr door 1 4¢ dea", "we w was 1 3¢ we"]
  expect advice_of(tab) == ("dr w", "", "$0.60 to $0.67")
  teach(tab, "z", "zebra")
  expect advice_of(tab) == ("dr w", "", "$0.60 to $0.67")
}

test "teaching from a row brings the slips and their suggestions up to date" {
  tab = open_school()
  tab.click("Teach her t for that")
  expect slip_rows(tab)[0] == "the t that 6 24¢ th"
  tab.click("Teach her t for the")
  expect tab.is_visible("“t” already means “that”. Have her forget that first.")
  tab.click("Forget t")
  expect slip_rows(tab) == slips_of_two_letters
}

test "a pin is saved, comes off again, and goes when its lesson is forgotten" {
  tab = open_school([])
  teach(tab, "z", "zebra")
  teach(tab, "q", "queen")
  for pin in ["Pin z", "Pin q", "Pin q"] { tab.click(pin) }
  tab.reload()
  tab.click("Night school")
  expect ["Pin z", "Pin q"].map(pin => tab.attribute(pin, "aria-pressed"))
    == [some("true"), some("false")]

  tab.click("Back to work")
  tab.click("Forget z")
  teach(tab, "z", "zebra")
  tab.click("Night school")
  expect tab.attribute("Pin z", "aria-pressed") == "false"
}

test "it's the office after dark, and the day comes back with the work" {
  tab = open_school([])
  expect tab.name_of(role(:img)).starts_with("The office is dark but for one lamp.")
  tab.click("Back to work")
  expect tab.name_of(role(:img)).starts_with("Mr Bellows")
}
