// Reading a save: which parts are read, which are set aside, and when the notice of each stops.
import json { Json }
import ./career { Career, Payday, Sheet, Week }
import ./ledger { Ledger }
import ./notebook { Notebook }
import ./timetable { Pace }

// What can be set aside. The notebook has a text of its own, and the rest share the career's.
pub type Part = week | notebook | best_weeks | ledger

// Each of these reads one field of the career's text and skips the rest, so a damaged part takes no
// other with it. A part that's missing isn't damaged.
data JustWeek is Json { week: Week? = none }
data JustRecords is Json { records: List<Payday> = [] }
data JustPace is Json { last_pace: Pace? = none }
data JustLedger { ledger: Ledger? = none }

// A save from before night school has no ledger, but the game has never saved a null one.
JustLedger is Json { null_is_none = false }

// A part is none if it's set aside.
data CareerParts { week: JustWeek?, best_weeks: JustRecords?, ledger: JustLedger? }

fn parts_of(career_text: Str) -> CareerParts {
  CareerParts {
    week: json.try_decode<JustWeek>(career_text),
    best_weeks: json.try_decode<JustRecords>(career_text),
    ledger: json.try_decode<JustLedger>(career_text),
  }
}

// Returns none if there's nothing to keep.
pub fn read_career(career_text: Str) -> Career? {
  // A sound save is read in one pass. But an empty ledger may be a missing one's default.
  if json.try_decode<Career>(career_text) is some(career) and not career.ledger.letters.is_empty() {
    return career
  }

  read_by_parts(career_text)
}

// A part that's missing or set aside starts afresh, and a ledger starts from the week's letters.
fn read_by_parts(career_text: Str) -> Career? {
  parts = parts_of(career_text)
  (week, ledger) = (parts.week?.week, parts.ledger?.ledger)
  if parts.week is none and parts.best_weeks is none and ledger is none { return none }

  // The last pace is only a convenience, so it gets no notice if it can't be read.
  last_pace = json.try_decode<JustPace>(career_text)?.last_pace else Career().last_pace
  records = parts.best_weeks?.records else []
  Career.from_parts(week, last_pace, records, ledger else ledger_of(week?.sheets else []))
}

fn ledger_of(sheets: [Sheet]) -> Ledger {
  var ledger = Ledger()
  for sheet in sheets { ledger.enter(sheet.pairs()) }
  ledger
}

pub fn parts_set_aside(career_text: Str, notebook_text: Str) -> List<Part> {
  parts = parts_of(career_text)
  Part.all.filter(part => match part {
    :week => parts.week is none
    :notebook => json.try_decode<Notebook>(notebook_text) is none
    :best_weeks => parts.best_weeks is none
    :ledger => parts.ledger is none
  })
}

// Any notice can be dismissed. Most also stop once something new is saved in their part's place,
// but not merely because the bad text has gone, as the best weeks' does when a week is started.
pub type Until = replaced | dismissed

pub data Notice { key part: Part, until: Until }

// Adds a notice for each of `set_aside` that has none.
pub fn with_notices_of(set_aside: [Part], notices: [Notice], is_dictating: Bool) -> List<Notice> {
  Part.all.filter_map(part => {
    if notices.first_where(notice => notice.part == part) is some(notice) { return notice }
    if not set_aside.has(part) { return none }

    // Filing the letter will replace the ledger, before the player has been shown its notice.
    Notice { part, until: if part == :ledger and is_dictating { :dismissed } else { :replaced } }
  })
}

// The parts whose notices stop now. `set_aside` is what can't be read in the texts as they stand.
pub fn parts_replaced(
  notices: [Notice],
  career: Career,
  notebook: Notebook,
  set_aside: [Part],
) -> List<Part> {
  Part.all.filter(part => {
    if notices.has(Notice { part, until: :dismissed }) { return false }
    match part {
      :week => career.week is not none
      :notebook => not notebook.lessons.is_empty()
      :best_weeks => Pace.all.any(pace => career.best_cents(pace) is not none)

      // One that's only been started from the week's letters hasn't been saved yet.
      :ledger => not career.ledger.letters.is_empty() and not set_aside.has(:ledger)
    }
  })
}
