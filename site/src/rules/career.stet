// The working week, and all else that's kept between visits except for the notebook.
import json { Json }
import ./letter { Token, compose }
import ./marking { Entry, mark }
import ./notebook { Notebook }
import ./phrases { Day }
import ./scrap { Scrap }
import ./tally { pay_for, tally }
import ./timetable { Pace }
import ./typist { type_up }

// A letter that's been taken. It has the notebook as it was then, so that a later lesson can't
// change a page that's already typed.
pub data Sheet { day: Day, tokens: List<Token>, scraps: List<Scrap>, notebook: Notebook }
pub Sheet is Json

pub fn Sheet.entries(self) -> List<Entry> {
  claim result.filter_map(entry => entry.token()) == @tokens
  claim result.filter_map(entry => entry.scrap()) == @scraps
  claim every entry in result {
    if entry.scrap() is some(scrap) { entry.typed() == type_up(scrap, @notebook) }
  }

  mark(@tokens, @scraps, @notebook)
}

fn Sheet.cents(self) -> Int {
  claim result == pay_for(mark(@tokens, @scraps, @notebook))

  tally(@entries()).cents()
}

pub type Week { pub readonly seed: Int, pub readonly pace: Pace, pub readonly sheets: List<Sheet> }
  // Each day is worked once, in order, so no letter is paid for twice.
  claim every at, sheet in @sheets { Int(sheet.day) == at }

pub Week is Json

pub fn Week.new(seed: Int, pace: Pace) -> Week { Week { seed, pace, sheets: [] } }

// Returns none once Friday's letter is in.
pub fn Week.today(self) -> Day? { Day.all.get(@sheets.size) }

pub fn Week.letter(self, day: Day) -> List<Token> { compose(@seed, day) }

pub fn Week.daily_cents(self) -> List<Int> {
  claim result.size == @sheets.size
  claim every at, sheet in @sheets {
    result[at] == pay_for(mark(sheet.tokens, sheet.scraps, sheet.notebook))
  }

  @sheets.map(sheet => sheet.cents())
}

fn Week.file(edit self, sheet: Sheet) -> Bool {
  claim result == (Int(sheet.day) == old @sheets.size)
  claim if result { @sheets == old @sheets + [sheet] } else { identical(self, old self) }
  claim @seed == old @seed and @pace == old @pace

  if Int(sheet.day) != @sheets.size { return false }
  @sheets.push(sheet)
  true
}

pub data Payday { pace: Pace, cents: Int }
pub Payday is Json

// `records` has the best week at each pace.
pub type Career {
  pub readonly week: Week? = none,
  pub readonly last_pace: Pace = :stride,
  records: List<Payday> = [],
}
  // A best week is never lost and never goes down, whatever methods are added.
  claim every method {
    every pace: Pace {
      if (old self).best_cents(pace) is some(was) { @best_cents(pace) is some(now) and now >= was }
    }
  }
  // A week keeps its letters until the player leaves it.
  claim every method except [leave_week] {
    if old @week is some(was) {
      @week is some(now) and now.seed == was.seed and was.sheets.is_prefix_of(now.sheets)
    }
  }

pub Career is Json

pub fn Career.new() -> Career { Career {} }

data JustWeek { week: Week? = none }
JustWeek is Json

data JustRecords { records: List<Payday> = [] }
JustRecords is Json

pub fn is_week_readable(saved: Str) -> Bool { json.try_decode<JustWeek>(saved) is not none }

pub fn are_records_readable(saved: Str) -> Bool { json.try_decode<JustRecords>(saved) is not none }

// If the week or the best weeks can't be read, they're set aside without the other.
pub fn read_career(saved: Str) -> Career? {
  if json.try_decode<Career>(saved) is some(career) { return career }
  if not is_week_readable(saved) and not are_records_readable(saved) { return none }
  Career {
    week: json.try_decode<JustWeek>(saved)?.week,
    records: json.try_decode<JustRecords>(saved)?.records else [],
  }
}

pub fn Career.best_cents(self, pace: Pace) -> Int? {
  @records.first_where(record => record.pace == pace)?.cents
}

// Returns false if another tab has already begun one.
pub fn Career.start_week(edit self, seed: Int, pace: Pace) -> Bool {
  claim result == (old @week is none)
  claim if not result { identical(self, old self) }
  claim if result {
    @week is some(week) and week.seed == seed and week.pace == pace and week.sheets.is_empty()
  }

  claim if result { @last_pace == pace and @records == old @records }

  if @week is not none { return false }
  @week = Week(seed, pace)
  @last_pace = pace
  true
}

// `seen` is the week as the player saw it when they chose to leave. Returns false if another tab
// has added to it since, or has begun another.
pub fn Career.leave_week(edit self, seen: Week) -> Bool {
  claim result == (@week is none)
  claim identical(self, Career { ..old self, week: @week })

  // No letter is thrown away that the player hadn't seen.
  claim if old @week == seen { @week is none } else { @week == old @week }

  if @week == seen { @week = none }
  @week is none
}

// Returns false if another tab has already filed that day's letter, or has begun another week.
pub fn Career.file(edit self, seed: Int, sheet: Sheet) -> Bool {
  claim result == (old @week is some(was) and was.seed == seed and was.today() == sheet.day)
  claim if not result { identical(self, old self) }
  claim if result {
    old @week is some(was)
      and @week is some(now)
      and now.seed == was.seed
      and now.pace == was.pace
      and now.sheets == was.sheets + [sheet]
  }

  // Only a whole week sets a record, which is its five letters' pay, and only at its own pace.
  claim every pace: Pace {
    @best_cents(pace)
      == if result and sheet.day == :friday and @week is some(week) and week.pace == pace {
        better_of((old self).best_cents(pace), week.daily_cents().sum())
      } else {
        (old self).best_cents(pace)
      }
  }

  var week = @week else return false
  if week.seed != seed or not week.file(sheet) { return false }
  if week.today() is none {
    @note(Payday { pace: week.pace, cents: week.daily_cents().sum() })
  }

  @week = week
  true
}

fn Career.note(edit self, payday: Payday) {
  claim identical(self, Career { ..old self, records: @records })
  claim every pace: Pace {
    @best_cents(pace)
      == if pace == payday.pace {
        better_of((old self).best_cents(pace), payday.cents)
      } else {
        (old self).best_cents(pace)
      }
  }

  if @best_cents(payday.pace) is some(best) and best >= payday.cents { return }
  @records.retain(record => record.pace != payday.pace)
  @records.push(payday)
}

spec fn better_of(record: Int?, cents: Int) -> Int? { max(record else cents, cents) }
