import random
import test_tabs { css, role, wait }
import ../helpers { monday, open_week, take_letter, untidy_pad }
import ../rules/easy { easy_scrap }
import ../rules/layout
import ../rules/letter { compose }
import ../rules/marking { mark }
import ../rules/notebook { Notebook }
import ../rules/scrap { scraps_in }

with test_tabs

test "each misreading is beside what he said and the shortest scrap" {
  tab = open_week()
  take_letter(tab, untidy_pad)
  expect tab.texts(css(".misread .typed")) == ["Constipation", "desperate", "custard"]
  expect tab.texts(css(".misread .said")) == ["Captain", "department", "customer"]
  expect tab.texts(css(".misread .shortest")) == ["capi", "dpm", "csor"]
  expect tab.texts(css(".missed")) == ["foreman."]
  expect tab.texts(css(".extra")) == ["qzx"]
}

test "the scraps that are suggested there really work" {
  tab = open_week()
  take_letter(tab, "capi dpm csor")
  expect tab.texts(css(".typed")) == ["Captain", "department", "customer"]
  expect tab.count(css(".misread")) == 0
}

test "the wages add up, and the boss picks on the worst word" {
  tab = open_week()
  take_letter(tab, untidy_pad)
  expect tab.texts(css("dt"))
    == ["25 of 29 words right", "8 letters saved in those", "3 misread, 1 missed, 1 extra", "Total"]
  expect tab.texts(css("dd")) == ["$0.50", "$0.08", "—", "$0.58"]
  expect tab.texts(css(".stamp")) == ["Sent anyway"]
  expect tab.texts(css(".remark"))[0].starts_with("“Constipation”? I said “Captain”! Post it")
  tab.click("On to Tuesday")
  expect tab.is_visible("Tuesday: A slight delay")
}

test "a letter that's written in full is perfect, but earns no bonus" {
  tab = open_week()
  take_letter(tab, monday)
  expect tab.texts(css(".body")) == [monday]
  expect tab.texts(css("dd")) == ["$0.58", "$0.00", "—", "$0.58"]
  expect tab.texts(css(".stamp")) == ["Framed"]
  expect tab.name_of(role(:img)).starts_with("Mr Bellows beams.")
}

test "an empty pad makes a page of missed words" {
  tab = open_week()
  take_letter(tab, " ")
  expect tab.count(css(".missed")) == 29 and tab.texts(css(".stamp")) == ["Burn this"]
  expect tab.name_of(role(:img)).starts_with("Mr Bellows is red in the face.")
}

test "she types a word at a time, and late keys don't skip her but the button does" {
  tab = open_week()
  tab.click("Take the letter")
  tab.paste("Your pad", untidy_pad)
  wait(44s)
  tab.click("Hand it in")
  wait(800ms)
  expect tab.texts(css(".typed")) == ["Dear", "Constipation"]
  expect tab.texts(css(".current")) == ["cptn"]
  tab.press("space")
  tab.press("enter")
  expect tab.count(css(".stamp")) == 0
  tab.click("Skip to the end")
  wait(1s)
  expect tab.count(css(".stamp")) == 1 and tab.count(css(".misread")) == 3
}

test "the letter can be read and copied without the marks" {
  tab = open_week()
  take_letter(tab, "dear cptn babcock i requires trombones yours")
  tab.click("Marks")
  expect tab.texts(css(".body")) == ["Dear Constipation Babcock, I requires trombones. Yours"]
  tab.click("Copy")
  expect tab.copied() == "Dear Constipation Babcock,\n\nI requires trombones.\n\nYours"
}

test "a letter that two tabs take at once is paid for once" {
  first = open_week()
  second = test_tabs.open_tab("/")
  second.set_frame_rate(10)
  first.click("Take the letter")
  wait(1s)
  second.click("Take the letter")
  wait(52s)
  expect second.is_visible(
    "The week has moved on in another tab, so this letter won't be paid for."
  )
  second.reload()
  expect second.is_visible("Tuesday: A slight delay")
}

// A pad for Monday on which words are written out, cut short, skipped or followed by a slip.
fn draw_pad(seed: Int) -> Text {
  var rng = random.new(seed), pad = ""
  for word in scraps_in(monday) {
    match rng.below(8) {
      0 => continue
      1 => pad.add("{word} qzx ")
      2 | 3 => pad.add("{word} ")
      else => pad.add("{word.first_bytes(1 + rng.below(4))} ")
    }
  }

  pad
}

// No claim says what a view draws, so this reads back all that the proved functions give it.
test "the page, the table, the wages and the copy all show the marked entries" {
  set_time_limit(120s)
  pad = draw_pad(each(0..4))  // Each takes seconds, in Chromium.
  entries = mark(compose(2, :monday), scraps_in(pad), Notebook())
  words = entries.map(text_of).filter(text => text != "")
  mistakes = misreadings(entries)

  tab = open_week()
  take_letter(tab, pad)
  expect tab.texts(css(".typed")) == words
  expect tab.texts(css(".misread .typed")) == mistakes.map(it => text_of(:misread(it)))
  expect tab.texts(css(".misread .said")) == mistakes.map(it => it.token.dress(it.token.word))
  expect tab.texts(css(".misread .shortest")) == mistakes.filter_map(it => copy it.shortest)
  expect tab.texts(css(".missed"))
    == entries.filter_map(entry => if entry is :missed(token) { token.text() } else { none })
  expect tab.texts(css(".extra"))
    == entries.filter_map(entry => if entry is :extra(_, typed) { Text(typed) } else { none })
  expect tab.texts(css("tbody tr:has(button)")) == mistakes.map(it => {
    easy = easy_scrap(it.token.word, Notebook()) else ""
    "{it.token.word} {it.scrap} {it.typed} {it.shortest else ""} {easy} Teach it"
  })

  expect tab.texts(css(".total dd")) == [dollars(tally(entries).cents())]

  tab.click("Marks")
  tab.click("Copy")
  expect tab.copied() == layout.plain_text(entries)
  expect tab.texts(css(".body p")).filter(line => line != "").join("\n\n") == tab.copied()
}

test "a letter with apostrophes in its scraps can be perfect" {
  tab = open_week()
  pad = monday
    .replace("your ", "y'r ")
    .replace("department", "dep'rtm't")
    .replace("receives", "rec’v’s")
  take_letter(tab, pad)
  expect tab.texts(css("dt"))
    == ["29 of 29 words right", "8 letters saved in those", "0 misread, 0 missed, 0 extra", "Total"]
  expect tab.texts(css(".total dd")) == ["$0.66"] and tab.texts(css(".stamp")) == ["Framed"]
}

test "apostrophes don't crowd the end of a letter off the pad" {
  tab = open_week()
  take_letter(tab, "'".repeat(900) + monday)
  expect tab.texts(css(".total dd")) == ["$0.58"]
}
