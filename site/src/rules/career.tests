import json
import ./samples { career_from_texts, saved_career, sheet_of }

// This earns 2 cents for a pad of "the", and 4 for "t".
fn one_word(day: Day, pad: Str) -> Sheet { sheet_of(day, "The", pad) }

fn work_week(edit career: Career, pace: Pace, pad: Str) {
  if copy career.week is some(last) { expect career.leave_week(last) }
  expect career.start_week(1, pace)
  for day in Day.all { expect career.file(1, one_word(day, pad)) }
}

test "only today's letter of this week can be filed" {
  var career = Career()
  expect not career.file(1, one_word(:monday, "t"))
  expect career.start_week(1, :stride)
  expect not career.file(2, one_word(:monday, "t"))
  expect not career.file(1, one_word(:tuesday, "t"))
  expect career.file(1, one_word(:monday, "t"))
  expect not career.file(1, one_word(:monday, "the"))
  expect career.week?.today() == :tuesday
  expect career.week?.daily_cents() == some([4])
  expect career.best_cents(:stride) is none
}

test "the best whole week is kept for each pace" {
  var career = Career()
  work_week(edit career, :stride, "the")
  expect career.best_cents(:stride) == 10
  work_week(edit career, :stride, "t")
  work_week(edit career, :stride, "")
  work_week(edit career, :stroll, "the")
  expect Pace.all.map(pace => career.best_cents(pace)) == [some(10), some(20), none]
}

test "a week can't be left unseen once it has another letter" {
  var career = Career()
  expect career.start_week(1, :stride)
  expect career.file(1, one_word(:monday, "t"))
  expect not career.leave_week(Week(1, :stride))
  expect career.week?.today() == :tuesday
}

test "a career that's saved and read back is the same" (career: Career) {
  expect read_career(json.encode(career)) == career
}

test "a saved week that has a day twice or out of turn isn't read" {
  (days, is_read) = each(
    ([Day.monday, :tuesday], true),
    ([Day.monday, :monday], false),
    ([Day.tuesday, :monday], false),
  )
  saved = saved_career(days.map(day => one_word(day, "t")))
  expect (json.try_decode<Career>(saved) is not none) == is_read
}

test "whatever is saved as the week or the pace, the records are read" (
  records: List<Payday>,
  week: Week,
  seed: Int,
) {
  name = ["seed", "pace", "sheets", "day", "word", "scraps", "lessons"][seed.floor_mod(7)]
  week_text = each(json.encode(week).replace("\"{name}\":", `"other":`), "7", "[]", "null")
  pace_text = each(`"stroll"`, `"sprint"`)
  saved = career_from_texts(week: week_text, last_pace: pace_text, records: json.encode(records))
  expect read_career(saved)?.records == records
}

test "the week and the records are each either read or reported, whatever is beside them" (
  week: Week,
  records: List<Payday>,
) {
  (is_week_sound, are_records_sound) = (each(true, false), each(true, false))
  week_text = if is_week_sound { json.encode(week) } else { `{"seed":"two"}` }
  records_text = if are_records_sound { json.encode(records) } else { "[7]" }
  pace_text = each(`"stroll"`, `"gallop"`)
  saved = career_from_texts(week: week_text, last_pace: pace_text, records: records_text)

  career = read_career(saved) else Career()
  expect is_week_readable(saved) == is_week_sound
  expect are_records_readable(saved) == are_records_sound
  expect career.week == if is_week_sound { some(week) } else { none }
  expect career.records == if are_records_sound { records } else { [] }
}

fn words_in(ledger: Ledger) -> List<Text> { ledger.jottings().map(jotting => Text(jotting.word)) }

test "a letter is entered in the ledger once, and only if it's filed" {
  var career = Career()
  expect career.start_week(1, :stride)
  expect not career.file(2, one_word(:monday, "te"))
  expect career.file(1, one_word(:monday, "t"))
  expect not career.file(1, one_word(:monday, "th"))
  expect career.ledger.jottings().map(jotting => Text(jotting.scrap)) == ["t"]
}

test "leaving any week drops its goods and its client's two words, and no others" (seed: Int) {
  cast = cast_for(seed)
  said = "Dear {cast.client} our {cast.staff} has your {cast.goods}"
  var career = Career()
  expect career.start_week(seed, :stride)
  sheet = sheet_of(:monday, said, said)
  expect career.file(seed, sheet)
  expect not career.leave_week(Week(seed, :stride))
  expect words_in(career.ledger).size == 8

  expect career.leave_week(career.week else panic("no week"))
  expect words_in(career.ledger) == ["dear", "our", cast.staff, "has", "your"]
}

test "a ledger that's missing or damaged starts from the week, and takes nothing with it" {
  var career = Career()
  work_week(edit career, :stride, "the")
  work_week(edit career, :stroll, "t")
  sound = `,"ledger":` + json.encode(career.ledger)
  other = each("", `,"ledger":7`, `,"ledger":null`, `,"ledger":{}`, `,"ledger":{"letters":[7]}`)
  saved = json.encode(career).replace(sound, other)
  expect is_ledger_readable(saved) == other.is_empty()
  read = read_career(saved) else panic("it wasn't read")
  expect Career { ..read, ledger: career.ledger } == career
  expect read.ledger.letters == career.ledger.letters[5..]
}

test "a ledger is read, whatever is beside it" (ledger: Ledger) {
  (week, records) = (each("null", "7"), each("[]", "7"))
  saved = career_from_texts(week: week, records: records, ledger: json.encode(ledger))
  expect read_career(saved)?.ledger == ledger
}

test "starting a ledger from a saved week doesn't wait for a search for suggestions" {
  saved = saved_career([sheet_of(:monday, "a".repeat(499), "cbca")])
  expect read_career(saved)?.ledger.jottings().size == 1
}
