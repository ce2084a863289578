import json
import ./samples { career_from_texts, saved_career, sheet_of, work_week }

fn is_set_aside(part: Part, career_text: Str) -> Bool {
  parts_set_aside(career_text, "\{}").has(part)
}

// A career's records are private, so this compares it with one that has those.
fn has_records(career: Career, records: [Payday]) -> Bool {
  career == Career.from_parts(career.week, career.last_pace, records.list(), career.ledger)
}

test "a career that's saved and read back is the same" (career: Career) {
  expect read_career(json.encode(career)) == career
}

test "whatever is saved as the week or the pace, the records are read" (
  records: List<Payday>,
  week: Week,
  seed: Int,
) {
  name = ["seed", "pace", "sheets", "day", "word", "scraps", "lessons"][seed.floor_mod(7)]
  week_text = each(json.encode(week).replace("\"{name}\":", `"other":`), "7", "[]", "null")
  pace_text = each(`"stroll"`, `"sprint"`)
  saved = career_from_texts(week: week_text, last_pace: pace_text, records: json.encode(records))
  expect read_career(saved) is some(career) and has_records(career, records)
}

test "the week and the records are each either read or reported, whatever is beside them" (
  week: Week,
  records: List<Payday>,
) {
  (is_week_sound, are_records_sound) = (each(true, false), each(true, false))
  week_text = if is_week_sound { json.encode(week) } else { `{"seed":"two"}` }
  records_text = if are_records_sound { json.encode(records) } else { "[7]" }
  pace_text = each(`"stroll"`, `"gallop"`)
  saved = career_from_texts(week: week_text, last_pace: pace_text, records: records_text)

  career = read_career(saved) else Career()
  expect is_set_aside(:week, saved) == not is_week_sound
  expect is_set_aside(:best_weeks, saved) == not are_records_sound
  expect career.week == if is_week_sound { some(week) } else { none }
  expect has_records(career, if are_records_sound { records } else { [] })
}

test "a ledger that's missing or damaged starts from the week, and takes nothing with it" {
  var career = Career()
  work_week(edit career, :stride, "the")
  work_week(edit career, :stroll, "t")
  sound = `,"ledger":` + json.encode(career.ledger)
  other = each("", `,"ledger":7`, `,"ledger":null`, `,"ledger":{}`, `,"ledger":{"letters":[7]}`)
  saved = json.encode(career).replace(sound, other)
  expect is_set_aside(:ledger, saved) == not other.is_empty()
  read = read_career(saved) else panic("it wasn't read")
  expect read.week == career.week and read.last_pace == :stroll
  expect has_records(read, [
    Payday { pace: :stride, cents: 10 },
    Payday { pace: :stroll, cents: 20 },
  ])
  expect read.ledger.letters == career.ledger.letters[5..]
}

test "a ledger that's saved empty stays empty, beside a week that has letters" {
  saved = saved_career([sheet_of(:monday, "The", "t")], ledger: [])
  expect read_career(saved)?.ledger == Ledger()
}

test "a part that's saved twice is set aside without the others" {
  saved = `{"week":null,"week":null,"records":[{"pace":"stride","cents":512}]}`
  expect parts_set_aside(saved, "\{}") == [:week]
  expect read_career(saved)?.best_cents(:stride) == 512
}

test "a ledger is read, whatever is beside it" (ledger: Ledger) {
  (week, records) = (each("null", "7"), each("[]", "7"))
  saved = career_from_texts(week: week, records: records, ledger: json.encode(ledger))
  expect read_career(saved)?.ledger == ledger
}

test "starting a ledger from a saved week doesn't wait for a search for suggestions" {
  saved = saved_career([sheet_of(:monday, "a".repeat(499), "cbca")])
  expect read_career(saved)?.ledger.jottings().size == 1
}
