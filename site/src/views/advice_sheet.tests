import test_tabs { css }
import ../helpers {
  advice_of, open_school, open_week, slip_rows, take_letter, teach, vowelless_pads,
}
import ../rules/samples { saved_career, sheets_for }

with test_tabs

test "there's nothing to change before a letter is filed" {
  tab = open_school([])
  expect tab.is_visible("There's nothing to change.") and not tab.is_visible("Take the advice")
  expect advice_of(tab) == ("", "", "$0.00")
}

test "taking the advice gives the figure shown, and changes no letter or its pay" {
  set_time_limit(120s)
  tab = open_school()
  career = tab.stored(:local, "career")
  expect advice_of(tab) == ("trmb cptn dr dept cust", "", "$1.10 to $1.56")
  expect not tab.is_visible("There's nothing to change.")
  tab.click("Take the advice")

  expect tab.texts(css(".lesson .typewritten")).sorted()
    == ["captain", "customer", "dear", "department", "trombones"]
  expect advice_of(tab) == ("", "", "$1.56") and tab.is_visible("There's nothing to change.")
  expect slip_rows(tab)
    == ["that t the 2 10¢ ta tha", "our or or 1 3¢ our our", "we w was 1 3¢ we we"]
  expect tab.stored(:local, "career") == career

  tab.click("Back to work")
  tab.click("Read Monday's letter")
  expect tab.texts(css(".typed"))[..3].join(" ") == "Door Constipation Babcock,"
  expect tab.texts(css(".total dd")) == ["$0.48"]
}

test "the advice forgets lessons that spoil or crowd out better ones, unless they're pinned" {
  set_time_limit(120s)
  tab = open_school()
  tab.click("Teach her t for that")
  teach(tab, "z", "zebra")
  expect slip_rows(tab)[0] == "the t that 6 24¢ th th"
  expect advice_of(tab) == ("trmb cptn dr dept cust", "t z", "$0.96 to $1.56")

  tab.click("Pin z")
  tab.reload()
  tab.click("Night school")
  expect advice_of(tab) == ("trmb cptn dr dept", "t", "$0.96 to $1.50")

  tab.click("Pin z")
  tab.click("Pin t")
  expect advice_of(tab) == ("trmb cptn dr dept", "z", "$0.96 to $1.36")
  tab.click("Take the advice")
  expect advice_of(tab) == ("", "", "$1.36") and tab.attribute("Pin t", "aria-pressed") == "true"
}

test "a tie goes to a lesson that she knows, and otherwise to the earlier scrap" {
  set_time_limit(120s)
  tab = open_school()
  for (scrap, word) in [("z", "zebra"), ("q", "queen")] {
    teach(tab, scrap, word)
    tab.click("Pin {scrap}")
  }

  expect advice_of(tab) == ("trmb cptn dept", "", "$1.10 to $1.42")
  teach(tab, "dr", "dear")
  expect advice_of(tab) == ("trmb cptn", "", "$1.18 to $1.42")
}

test "advice that another tab has overtaken isn't taken, and is worked out again" {
  set_time_limit(120s)
  zebra = `{"lessons":[{"scrap":"z","word":"zebra"}],"pins":["z"]}`
  (key, saved, figures) = each(
    ("notebook", Text(zebra), "$1.10 to $1.50"),
    ("career", saved_career(sheets_for(vowelless_pads[..1])), "$0.48 to $0.78"),
  )
  tab = open_school()
  tab.store(:local, key, saved, is_heard: false)
  tab.click("Take the advice")
  expect tab.is_visible("Things have moved on in another tab, so look at the advice again.")
  expect advice_of(tab).2 == figures
}

test "the advice can be taken when nothing can be saved, and the unsaved letter stays" {
  set_time_limit(120s)
  tab = open_week()
  tab.set_storage_full(true)
  take_letter(tab, vowelless_pads[0])
  tab.click("On to Tuesday")
  tab.click("Night school")
  tab.click("Take the advice")
  expect advice_of(tab) == ("", "", "$0.78")
  tab.click("Back to work")
  expect tab.is_visible("Tuesday: A slight delay")
}

test "a lesson that leaves a word with no scrap makes a slip that only the advice can mend" {
  set_time_limit(120s)
  tab = open_week()
  take_letter(tab, "with a modest")
  tab.click("On to Tuesday")
  teach(tab, "a", "accounts")
  tab.click("Night school")
  expect slip_rows(tab) == ["a a accounts 1 2¢ no scrap works no easy scrap"]
  expect tab.is_visible("There's nothing to drill.")
  expect advice_of(tab) == ("", "a", "$0.04 to $0.06")

  tab.click("Take the advice")
  expect tab.is_visible("0 of 5") and slip_rows(tab) == []
  expect tab.is_visible("No slips. She would get every word in the ledger right.")
}
