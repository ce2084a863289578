import test_tabs { BrowserTab, css, role }
import ../helpers { open_week, take_letter, teach }

with test_tabs

fn lessons(tab: BrowserTab) -> List<Text> { tab.texts(css(".lesson")) }

test "a lesson is kept, and beats her guess in the next letter" {
  tab = open_week()
  teach(tab, " T ", "Trombones")
  expect lessons(tab) == ["t = trombones no longer “the”"]
  expect tab.value("Scrap") == "" and tab.is_focused("Scrap") and tab.is_visible("1 of 5")
  tab.type("You write", "t")
  expect tab.texts(css("output")) == ["trombones"] and tab.is_visible("“t” is in her notebook.")

  tab.reload()
  take_letter(tab, "requires t every customer receives t personal")
  expect tab.texts(css(".misread .typed")) == ["trombones"]
  expect tab.texts(css(".misread .said")) == ["the"]
  expect tab.texts(css(".misread .shortest")) == ["th"]
}

test "the page says so when a lesson leaves a word with no scrap" {
  tab = open_week()
  teach(tab, "a", "accounts")
  take_letter(tab, "with a modest")
  expect tab.texts(css(".misread .shortest")) == ["no scrap works"]
}

test "a lesson that's half filled in, misspelled or taken is refused, and stays in the form" {
  set_time_limit(120s)
  tab = open_week()
  teach(tab, "z", "zebra")
  (scrap, word, problem) = each(
    ("q", "", "Give her both a scrap and its word."),
    ("q1", "queen", "Use only the letters a to z, and one word at a time."),
    ("ys", "yours sincerely", "Use only the letters a to z, and one word at a time."),
    ("z", "zoo", "“z” already means “zebra”. Have her forget that first."),
  )
  teach(tab, scrap, word)
  expect tab.texts(css(".problem")) == [problem]
  expect tab.value("Scrap") == scrap and lessons(tab).size == 1
}

test "a full notebook takes another lesson once one is forgotten" {
  tab = open_week()
  for scrap in "qa qb qc qd qe qf".words() { teach(tab, scrap, "word") }
  expect tab.texts(css(".problem")) == ["Her notebook is full. Have her forget something first."]
  tab.click("Forget qb")
  expect tab.count(css(".problem")) == 0
  tab.click("Teach")
  expect tab.texts(css(".lesson .handwriting")) == ["qa", "qc", "qd", "qe", "qf"]
}

test "the word can be picked from those that she knows" {
  tab = open_week()
  tab.type("Scrap", "z")
  tab.type("Means", "tromb")
  tab.click(role(:option, "trombones"))
  tab.click("Teach")
  expect tab.texts(css(".lesson .typewritten")) == ["trombones"]
}

test "a lesson from another tab doesn't reach a letter that has begun" {
  tab = open_week()
  other = test_tabs.open_tab("/")
  tab.click("Take the letter")
  tab.paste("Your pad", "cust")
  teach(other, "cust", "customer")
  test_tabs.wait(80s)
  expect tab.texts(css(".typed")) == ["custard"]
}

test "an apostrophe is passed over in a scrap that's tried or taught, and a hyphen isn't" {
  tab = open_week()
  tab.type("You write", "rec'd ' dep’t")
  expect tab.texts(css("output")) == ["record desperate"]
  tab.type("You write", "rec-d")
  expect tab.texts(css("output")) == ["reach do"]

  teach(tab, "dep't", "department")
  expect tab.texts(css(".lesson .handwriting")) == ["dept"]
  tab.type("You write", "dept dep't")
  expect tab.texts(css("output")) == ["department department"]
}
