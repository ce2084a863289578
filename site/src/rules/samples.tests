// The notebooks, sheets and saved careers that tests start from.
import json
import ./career { Career, Payday, Sheet }
import ./ledger { Jotting }
import ./letter { compose, tokens_of }
import ./notebook { Lesson, Notebook }
import ./phrases { Day }
import ./scrap { scraps_in }
import ./timetable { Pace }

// Each lesson is a scrap and its word.
pub fn notebook_of(lessons: [(Text, Text)]) -> Notebook {
  var notebook = Notebook()
  for (scrap, word) in lessons { _ = notebook.teach(Lesson { scrap, word }) }
  notebook
}

// A letter that was taken with a blank notebook.
pub fn sheet_of(day: Day, said: Str, pad: Str) -> Sheet {
  Sheet { day, tokens: tokens_of(said), scraps: scraps_in(pad), notebook: Notebook() }
}

// The letters of the week with seed 2, from Monday on, with one for each pad.
pub fn sheets_for(pads: [Text]) -> List<Sheet> {
  List.filled_by(pads.size, at => {
    day = Day.all[at]
    Sheet { day, tokens: compose(2, day), scraps: scraps_in(pads[at]), notebook: Notebook() }
  })
}

// Leaves any week that's under way, and works one in which each letter is the word "The".
pub fn work_week(edit career: Career, pace: Pace, pad: Str) {
  if copy career.week is some(last) { expect career.leave_week(last) }
  expect career.start_week(1, pace)
  for day in Day.all { expect career.file(1, sheet_of(day, "The", pad)) }
}

// A sound save, of a week that has those letters so far. Each record is a pace and its best week's
// cents. Unless it's given a ledger, the game starts one from the week's letters.
pub fn saved_career(
  sheets: [Sheet] = [],
  seed: Int = 2,
  pace: Pace = :stride,
  records: [(Pace, Int)] = [],
  ledger: List<List<Jotting>>? = none,
) -> Text {
  career_from_texts(
    week: json.fill(`{"seed":?,"pace":?,"sheets":?}`, seed, pace, sheets.list()),
    records: json.encode(records.map(record => Payday { pace: record.0, cents: record.1 })),
    ledger: ledger.map(letters => json.fill(`{"letters":?}`, letters)),
  )
}

// For an old or damaged save, whose test gives the text of each part. The others are left out.
pub fn career_from_texts(
  week: Str? = none,
  last_pace: Str? = none,
  records: Str? = none,
  ledger: Str? = none,
) -> Text {
  parts = [("week", week), ("last_pace", last_pace), ("records", records), ("ledger", ledger)]
  "\{" + parts.filter_map(((name, text)) => "{json.quote(name)}:{try text}").join(",") + "}"
}
