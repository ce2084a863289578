import json
import ./letter { tokens_of }
import ./scrap { scraps_in }

// This earns 2 cents for a pad of "the", and 4 for "t".
fn sheet_of(day: Day, pad: Str) -> Sheet {
  Sheet { day, tokens: tokens_of("The"), scraps: scraps_in(pad), notebook: Notebook() }
}

fn work_week(edit career: Career, pace: Pace, pad: Str) {
  if copy career.week is some(last) { expect career.leave_week(last) }
  expect career.start_week(1, pace)
  for day in Day.all { expect career.file(1, sheet_of(day, pad)) }
}

test "only today's letter of this week can be filed" {
  var career = Career()
  expect not career.file(1, sheet_of(:monday, "t"))
  expect career.start_week(1, :stride)
  expect not career.file(2, sheet_of(:monday, "t"))
  expect not career.file(1, sheet_of(:tuesday, "t"))
  expect career.file(1, sheet_of(:monday, "t"))
  expect not career.file(1, sheet_of(:monday, "the"))
  expect career.week?.today() == :tuesday
  expect career.week?.daily_cents() == some([4])
  expect career.best_cents(:stride) is none
}

test "the best whole week is kept for each pace" {
  var career = Career()
  work_week(edit career, :stride, "the")
  expect career.best_cents(:stride) == 10
  work_week(edit career, :stride, "t")
  work_week(edit career, :stride, "")
  work_week(edit career, :stroll, "the")
  expect Pace.all.map(pace => career.best_cents(pace)) == [some(10), some(20), none]
}

test "a week can't be left unseen once it has another letter" {
  var career = Career()
  expect career.start_week(1, :stride)
  expect career.file(1, sheet_of(:monday, "t"))
  expect not career.leave_week(Week(1, :stride))
  expect career.week?.today() == :tuesday
}

test "a career that's saved and read back is the same" (career: Career) {
  expect read_career(json.encode(career)) == career
}

test "a saved week that has a day twice or out of turn isn't read" {
  (days, is_read) = each(
    ([Day.monday, :tuesday], true),
    ([Day.monday, :monday], false),
    ([Day.tuesday, :monday], false),
  )
  sheets = json.encode(days.map(day => sheet_of(day, "t")))
  saved = `{"week":{"seed":1,"pace":"stride","sheets":` + sheets + "}}"
  expect (json.try_decode<Career>(saved) is not none) == is_read
}

test "whatever is saved as the week or the pace, the records are read" (
  records: List<Payday>,
  week: Week,
  seed: Int,
) {
  name = ["seed", "pace", "sheets", "day", "word", "scraps", "lessons"][seed.floor_mod(7)]
  week_text = each(json.encode(week).replace("\"{name}\":", `"other":`), "7", "[]", "null")
  pace_text = each(`"stroll"`, `"sprint"`)
  saved = `{"week":`
    + week_text
    + `,"last_pace":`
    + pace_text
    + `,"records":`
    + json.encode(records)
    + "}"
  expect read_career(saved)?.records == records
}

test "the week and the records are each either read or reported, whatever is beside them" (
  week: Week,
  records: List<Payday>,
) {
  (is_week_sound, are_records_sound) = (each(true, false), each(true, false))
  week_text = if is_week_sound { json.encode(week) } else { `{"seed":"two"}` }
  records_text = if are_records_sound { json.encode(records) } else { "[7]" }
  pace = each("stroll", "gallop")
  saved = "\{\"week\":{week_text},\"last_pace\":\"{pace}\",\"records\":{records_text}}"

  career = read_career(saved) else Career()
  expect is_week_readable(saved) == is_week_sound
  expect are_records_readable(saved) == are_records_sound
  expect career.week == if is_week_sound { some(week) } else { none }
  expect career.records == if are_records_sound { records } else { [] }
}
