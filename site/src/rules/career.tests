import json
import ./samples { saved_career, sheet_of, work_week }

// This earns 2 cents for a pad of "the", and 4 for "t".
fn one_word(day: Day, pad: Str) -> Sheet { sheet_of(day, "The", pad) }

test "only today's letter of this week can be filed" {
  var career = Career()
  expect not career.file(1, one_word(:monday, "t"))
  expect career.start_week(1, :stride)
  expect not career.file(2, one_word(:monday, "t"))
  expect not career.file(1, one_word(:tuesday, "t"))
  expect career.file(1, one_word(:monday, "t"))
  expect not career.file(1, one_word(:monday, "the"))
  expect career.week?.today() == :tuesday
  expect career.week?.daily_cents() == some([4])
  expect career.best_cents(:stride) is none
}

test "the best whole week is kept for each pace" {
  var career = Career()
  work_week(edit career, :stride, "the")
  expect career.best_cents(:stride) == 10
  work_week(edit career, :stride, "t")
  work_week(edit career, :stride, "")
  work_week(edit career, :stroll, "the")
  expect Pace.all.map(pace => career.best_cents(pace)) == [some(10), some(20), none]
}

test "a week can't be left unseen once it has another letter" {
  var career = Career()
  expect career.start_week(1, :stride)
  expect career.file(1, one_word(:monday, "t"))
  expect not career.leave_week(Week(1, :stride))
  expect career.week?.today() == :tuesday
}

test "a saved week that has a day twice or out of turn isn't read" {
  (days, is_read) = each(
    ([Day.monday, :tuesday], true),
    ([Day.monday, :monday], false),
    ([Day.tuesday, :monday], false),
  )
  saved = saved_career(days.map(day => one_word(day, "t")))
  expect (json.try_decode<Career>(saved) is not none) == is_read
}

fn words_in(ledger: Ledger) -> List<Text> { ledger.jottings().map(jotting => Text(jotting.word)) }

test "a letter is entered in the ledger once, and only if it's filed" {
  var career = Career()
  expect career.start_week(1, :stride)
  expect not career.file(2, one_word(:monday, "te"))
  expect career.file(1, one_word(:monday, "t"))
  expect not career.file(1, one_word(:monday, "th"))
  expect career.ledger.jottings().map(jotting => Text(jotting.scrap)) == ["t"]
}

test "leaving any week drops its goods and its client's two words, and no others" (seed: Int) {
  cast = cast_for(seed)
  said = "Dear {cast.client} our {cast.staff} has your {cast.goods}"
  var career = Career()
  expect career.start_week(seed, :stride)
  sheet = sheet_of(:monday, said, said)
  expect career.file(seed, sheet)
  expect not career.leave_week(Week(seed, :stride))
  expect words_in(career.ledger).size == 8

  expect career.leave_week(career.week else panic("no week"))
  expect words_in(career.ledger) == ["dear", "our", cast.staff, "has", "your"]
}
