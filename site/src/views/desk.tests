// Opening the week's letters again from a morning's briefing.
import random
import test_tabs { BrowserTab, css }
import ../helpers { open_saved, open_week, take_letter, teach, untidy_pad }
import ../rules/career { Sheet }
import ../rules/layout { misreadings, text_of }
import ../rules/letter { compose }
import ../rules/samples { notebook_of, saved_career }
import ../rules/scrap { scraps_in }
import ../rules/tally { dollars, tally }

with test_tabs

fn letters_on_offer(tab: BrowserTab) -> List<Text> { tab.texts(css(".filed button")) }

test "Monday's letter can be read again after a reload, or after going on too soon" {
  set_time_limit(120s)
  tab = open_week()
  expect letters_on_offer(tab) == []
  take_letter(tab, untidy_pad)
  if each(true, false) { tab.reload() } else { tab.click("On to Tuesday") }
  expect letters_on_offer(tab) == ["Monday"]

  tab.click("Read Monday's letter")
  expect tab.texts(css("dt"))
    == ["25 of 29 words right", "8 letters saved in those", "3 misread, 1 missed, 1 extra", "Total"]
  expect tab.texts(css(".total dd")) == ["$0.58"] and tab.texts(css(".stamp")) == ["Sent anyway"]
  expect tab.texts(css("tbody tr:has(button) > :first-child"))
    == ["captain", "department", "customer"]

  tab.click("Back to the briefing")
  expect tab.is_visible("Tuesday: A slight delay")
  expect tab.texts(css("header li")) == ["Mon $0.58", "Tue", "Wed", "Thu", "Fri"]
  tab.click("Take the letter")
  expect letters_on_offer(tab) == []
}

test "lessons from a reopened letter change its suggestions and the next letter, and no more" {
  set_time_limit(120s)
  tab = open_week()
  take_letter(tab, untidy_pad)
  tab.reload()
  tab.click("Read Monday's letter")
  tab.click("Teach her cust for customer")
  teach(tab, "dpm", "deposit")
  expect tab.texts(css(".misread .typed")) == ["Constipation", "desperate", "custard"]
  expect tab.texts(css(".total dd")) == ["$0.58"]
  for place in [".misread .shortest", "td .suggestion"] {
    expect tab.texts(css(place))[1] == "dpm now dtm" and tab.texts(css("{place} del"))[0] == "dpm"
  }

  tab.click("Back to the briefing")
  take_letter(tab, "cust dpm")
  expect tab.texts(css(".typed")).map(word => word.lower_ascii().replace(",", ""))
    == ["customer", "deposit"]
}

// Each word is cut short at random. The notebook has a lesson that's since been forgotten.
fn draw_sheet(seed: Int, day: Day) -> Sheet {
  var rng = random.stream(seed, Int(day))
  tokens = compose(2, day)
  scraps = scraps_in(tokens.map(token => token.word.first_bytes(2 + rng.below(6))).join(" "))
  Sheet { day, tokens, scraps, notebook: notebook_of([(scraps[1], tokens[1].word)]) }
}

test "each morning opens just the letters so far, as they were filed, and the week is unchanged" {
  set_time_limit(120s)
  days_taken = each(0..5)
  sheets = Day.all[..days_taken].map(day => draw_sheet(days_taken, day))
  saved = saved_career(sheets)
  tab = open_saved(saved)
  expect letters_on_offer(tab) == sheets.map(sheet => Text(sheet.day.title))

  for sheet in sheets {
    entries = sheet.entries()
    mistakes = misreadings(entries)
    tab.click("Read {sheet.day.title}'s letter")
    tab.click(css("tbody tr:nth-child(1 of :has(button)) button"))
    expect tab.texts(css("tbody button"))[0] == "Taught"
    expect tab.texts(css(".typed")) == entries.map(text_of).filter(text => text != "")
    expect tab.texts(css("tbody tr:has(button) > :first-child"))
      == mistakes.map(it => it.token.word)
    expect tab.texts(css(".stamp")) == [tally(entries).grade().stamp]
    expect tab.texts(css(".total dd")) == [dollars(tally(entries).cents())]

    tab.click("Back to the briefing")
    expect tab.texts(css("h2"))[0].starts_with(Day.all[days_taken].title)
    expect tab.stored(:local, "career") == saved
  }
}
