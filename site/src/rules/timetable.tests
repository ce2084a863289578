import ./letter { tokens_of }

test "seventeen characters take three seconds at 68 words a minute" {
  // The words have 3, 11 and 6 beats of 150 ms, and he starts after two seconds.
  timetable = Timetable(tokens_of("We regret, Baron"), 68)
  expect [1999, 2000, 2449, 2450, 4099, 4100].map(now => timetable.spoken(now))
    == [0, 1, 1, 2, 2, 3]
  expect not timetable.has_finished_speaking(4999) and timetable.has_finished_speaking(5000)
  expect [5000, 11_999, 12_000, 99_000].map(now => timetable.time_left(now)) == [7000, 1, 0, 0]
}

test "a word starts to fade after four and a half seconds, and is gone after seven" {
  timetable = Timetable(tokens_of("Sir"), 60)
  expect (timetable.fading(6499), timetable.fading(6500)) == (0, 1)
  expect (timetable.gone(8999), timetable.gone(9000)) == (0, 1)
}

expect Day.all.map(day => Pace.stride.speed(day)) == [60, 63, 66, 69, 72]
