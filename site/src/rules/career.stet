// The working week, and all else that's kept between visits except for the notebook.
import json { Json }
import ./letter { Token, compose }
import ./marking { Entry, mark }
import ./notebook { Notebook }
import ./phrases { Day }
import ./scrap { Scrap }
import ./tally { pay_for, tally }
import ./timetable { Pace }

// A letter that's been taken. It has the notebook as it was then, so that a later lesson can't
// change a page that's already typed.
pub data Sheet { day: Day, tokens: List<Token>, scraps: List<Scrap>, notebook: Notebook }
pub Sheet is Json

pub fn Sheet.entries(self) -> List<Entry> { mark(@tokens, @scraps, @notebook) }

fn Sheet.cents(self) -> Int {
  claim result == pay_for(mark(@tokens, @scraps, @notebook))

  tally(@entries()).cents()
}

pub type Week { pub readonly seed: Int, pub readonly pace: Pace, pub readonly sheets: List<Sheet> }
  // Each day is worked once, in order, so no letter is paid for twice.
  claim every at, sheet in @sheets { Int(sheet.day) == at }

pub Week is Json

pub fn Week.new(seed: Int, pace: Pace) -> Week { Week { seed, pace, sheets: [] } }

// Returns none once Friday's letter is in.
pub fn Week.today(self) -> Day? { Day.all.get(@sheets.size) }

pub fn Week.letter(self, day: Day) -> List<Token> { compose(@seed, day) }

pub fn Week.daily_cents(self) -> List<Int> {
  claim result.size == @sheets.size
  claim every at, sheet in @sheets {
    result[at] == pay_for(mark(sheet.tokens, sheet.scraps, sheet.notebook))
  }

  @sheets.map(sheet => sheet.cents())
}

fn Week.file(edit self, sheet: Sheet) -> Bool {
  claim result == (Int(sheet.day) == old @sheets.size)
  claim if result { @sheets == old @sheets + [sheet] } else { identical(self, old self) }

  if Int(sheet.day) != @sheets.size { return false }
  @sheets.push(sheet)
  true
}

pub data Payday { pace: Pace, cents: Int }
pub Payday is Json

// `records` has the best week at each pace.
pub data Career { week: Week? = none, last_pace: Pace = :stride, records: List<Payday> = [] }
pub Career is Json

pub fn Career.best_cents(self, pace: Pace) -> Int? {
  @records.first_where(record => record.pace == pace)?.cents
}

// Returns false if another tab has already filed that day's letter, or has begun another week.
pub fn Career.file(edit self, seed: Int, sheet: Sheet) -> Bool {
  var week = @week else return false
  if week.seed != seed or not week.file(sheet) { return false }
  if week.today() is none {
    @note(Payday { pace: week.pace, cents: week.daily_cents().sum() })
  }

  @week = week
  true
}

fn Career.note(edit self, payday: Payday) {
  if @best_cents(payday.pace) is some(best) and best >= payday.cents { return }
  @records.retain(record => record.pace != payday.pace)
  @records.push(payday)
}
