// What's suggested on a marked letter and in its table, once the notebook has changed.
import json
import random
import test_tabs { BrowserTab, css, role }
import ../helpers { clipped_pad, monday, open_saved, open_week, take_letter, teach, untidy_pad }
import ../rules/career { Sheet }
import ../rules/layout { misreadings }
import ../rules/marking { Misreading }
import ../rules/notebook { Lesson, Notebook }
import ../rules/samples { notebook_of, saved_career, sheet_of }
import ../rules/scrap { Scrap, scraps_in }
import ../rules/typist { expand }
import ../rules/phrases { Day }

with test_tabs

test "a suggestion that a new lesson spoils or beats is brought up to date" {
  tab = open_week()
  take_letter(tab, untidy_pad)
  teach(tab, "dpm", "dumpling")
  teach(tab, "k", "captain")
  expect tab.texts(css(".suggestion")) == ["capi now k", "dpm now dtm", "csor"]
}

test "the letter itself doesn't go on suggesting a scrap that a new lesson has spoiled" {
  tab = open_week()
  take_letter(tab, untidy_pad)
  teach(tab, "dpm", "deposit")
  expect tab.texts(css(".misread .shortest")) == ["capi", "dpm now dtm", "csor"]
}

test "an easy scrap is brought up to date when a lesson spoils it, or is forgotten" {
  set_time_limit(120s)
  tab = open_week()
  teach(tab, "requires", "railway")
  take_letter(tab, clipped_pad)
  expect tab.texts(css(".easy")) == ["your", "no easy scrap", "forem"]
  if each(false, true) {
    tab.reload()
    tab.click("Read Monday's letter")
  }

  tab.click("Forget requires")
  teach(tab, "your", "yours")
  teach(tab, "forem", "forest")
  expect tab.texts(css(".easy"))
    == ["your now no easy scrap", "none now requires", "forem now forema"]
  expect tab.texts(css(".easy del")) == ["your", "none", "forem"]
}

// Monday's letter, with each word cut to two letters. It was taken with a lesson that leaves "a"
// without a scrap, and one that shortens the scrap for "trombones".
fn hasty_sheet(day: Day) -> Sheet {
  notebook = notebook_of([("a", "accounts"), ("z", "trombones")])
  pad = scraps_in(monday).map(word => word.first_bytes(2)).join(" ")
  Sheet { ..sheet_of(day, monday, pad), notebook }
}

// Each old lesson may be forgotten, and each new one gives a suggested scrap to some other word.
fn draw_later_notebook(seed: Int, sheet: Sheet) -> Notebook {
  var rng = random.new(seed), notebook = copy sheet.notebook
  for lesson in sheet.notebook.lessons {
    if rng.below(2) == 0 { notebook.forget(lesson.scrap) }
  }

  suggested = misreadings(sheet.entries()).filter_map(it => Scrap.of(try it.shortest))
  for scrap in rng.sample(suggested, 3) {
    _ = notebook.teach(Lesson { scrap, word: sheet.tokens[rng.below(sheet.tokens.size)].word })
  }

  notebook
}

fn expect_suggestions_work(shown: [Text], mistakes: [Misreading], notebook: Notebook) {
  expect shown.size == mistakes.size
  for at, mistake in mistakes {
    offered = shown[at].cut_text(" now ").1 else shown[at]
    if offered == "no scrap works" {
      expect expand(mistake.token.word, notebook) != mistake.token.word
    } else {
      expect expand(offered, notebook) == mistake.token.word
    }
  }
}

test "every scrap that's suggested on a letter or under it works, whatever is taught later" {
  set_time_limit(120s)
  sheet = hasty_sheet(:monday)
  tab = open_week()
  tab.store(:local, "notebook", json.encode(sheet.notebook))
  take_letter(tab, sheet.scraps.join(" "))

  for seed in 0..10 {
    notebook = draw_later_notebook(seed, sheet)
    tab.store(:local, "notebook", json.encode(notebook))
    for place in [".misread .shortest", "td .suggestion"] {
      expect_suggestions_work(tab.texts(css(place)), misreadings(sheet.entries()), notebook)
    }
  }
}

test "a row of the table says that it's taught exactly when it's in the notebook" {
  set_time_limit(120s)
  sheet = hasty_sheet(:monday)
  mistakes = misreadings(sheet.entries())
  lessons = mistakes.map(it => Lesson { scrap: it.scrap, word: it.token.word })
  tab = open_week()
  tab.store(:local, "notebook", json.encode(sheet.notebook))
  take_letter(tab, sheet.scraps.join(" "))

  for seed in 0..10 {
    var notebook = draw_later_notebook(seed, sheet)
    _ = notebook.teach(lessons[seed])
    tab.store(:local, "notebook", json.encode(notebook))
    expect tab.texts(css("tbody button")).map(label => label == "Taught")
      == lessons.map(lesson => notebook.lessons.has(lesson))
  }
}

test "every scrap that's suggested on the payslip's letters works, whatever was taught later" {
  set_time_limit(120s)
  sheet = hasty_sheet(:friday)
  tab = open_saved(saved_career(Day.all.map(hasty_sheet)))

  for seed in 0..10 {
    notebook = draw_later_notebook(seed, sheet)
    tab.store(:local, "notebook", json.encode(notebook))
    shown = tab.texts(css(".misread .shortest"))
    expect_suggestions_work(shown, misreadings(sheet.entries()), notebook)
  }
}

test "every scrap that's suggested on a reopened letter works, whatever was taught since" {
  set_time_limit(120s)
  sheet = hasty_sheet(:monday)
  tab = open_saved(saved_career([sheet]))

  for seed in 0..10 {
    notebook = draw_later_notebook(seed, sheet)
    tab.store(:local, "notebook", json.encode(notebook))
    tab.click("Read Monday's letter")
    for place in [".misread .shortest", "td .suggestion"] {
      expect_suggestions_work(tab.texts(css(place)), misreadings(sheet.entries()), notebook)
    }

    tab.click("Back to the briefing")
  }
}
