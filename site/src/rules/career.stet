// The working week, and all else that's kept between visits except for the notebook.
import json { Json }
import ./ledger { Ledger, is_dropped, is_entered }
import ./letter { Token, cast_for, compose }
import ./marking { Entry, mark, pairs_for }
import ./notebook { Notebook }
import ./pairing { Pair }
import ./phrases { Day }
import ./scrap { Scrap }
import ./tally { pay_for, tally }
import ./timetable { Pace }
import ./typist { type_up }

// A letter that's been taken. It has the notebook as it was then, so that a later lesson can't
// change a page that's already typed.
pub data Sheet { day: Day, tokens: List<Token>, scraps: List<Scrap>, notebook: Notebook }
pub Sheet is Json

pub fn Sheet.entries(self) -> List<Entry> {
  claim result.filter_map(entry => entry.token()) == @tokens
  claim result.filter_map(entry => entry.scrap()) == @scraps
  claim every entry in result {
    if entry.scrap() is some(scrap) { entry.typed() == type_up(scrap, @notebook) }
  }

  mark(@tokens, @scraps, @notebook)
}

pub fn Sheet.pairs(self) -> List<Pair> { pairs_for(@tokens, @scraps, @notebook) }

fn Sheet.cents(self) -> Int {
  claim result == pay_for(mark(@tokens, @scraps, @notebook))

  tally(@entries()).cents()
}

pub type Week { pub readonly seed: Int, pub readonly pace: Pace, pub readonly sheets: List<Sheet> }
  // Each day is worked once, in order, so no letter is paid for twice.
  claim every at, sheet in @sheets { Int(sheet.day) == at }

pub Week is Json

pub fn Week.new(seed: Int, pace: Pace) -> Week { Week { seed, pace, sheets: [] } }

// Returns none once Friday's letter is in.
pub fn Week.today(self) -> Day? { Day.all.get(@sheets.size) }

pub fn Week.letter(self, day: Day) -> List<Token> { compose(@seed, day) }

pub fn Week.daily_cents(self) -> List<Int> {
  claim result.size == @sheets.size
  claim every at, sheet in @sheets {
    result[at] == pay_for(mark(sheet.tokens, sheet.scraps, sheet.notebook))
  }

  @sheets.map(sheet => sheet.cents())
}

fn Week.file(edit self, sheet: Sheet) -> Bool {
  claim result == (Int(sheet.day) == old @sheets.size)
  claim if result { @sheets == old @sheets + [sheet] } else { identical(self, old self) }
  claim @seed == old @seed and @pace == old @pace

  if Int(sheet.day) != @sheets.size { return false }
  @sheets.push(sheet)
  true
}

pub data Payday { pace: Pace, cents: Int }
pub Payday is Json

// `records` has the best week at each pace. The ledger is saved with the week, so that a letter is
// filed and entered in one step.
pub type Career {
  pub readonly week: Week? = none,
  pub readonly last_pace: Pace = :stride,
  records: List<Payday> = [],
  pub readonly ledger: Ledger = Ledger(),
}
  // A best week is never lost and never goes down, whatever methods are added.
  claim every method {
    every pace: Pace {
      if (old self).best_cents(pace) is some(was) { @best_cents(pace) is some(now) and now >= was }
    }
  }
  // A week keeps its letters until the player leaves it.
  claim every method except [leave_week] {
    if old @week is some(was) {
      @week is some(now) and now.seed == was.seed and was.sheets.is_prefix_of(now.sheets)
    }
  }
  claim every method except [file, leave_week] { @ledger == old @ledger }

pub Career is Json

pub fn Career.new() -> Career { Career {} }

// For save.stet, which reads a saved career a part at a time.
pub fn Career.from_parts(
  take week: Week?,
  last_pace: Pace,
  take records: List<Payday>,
  take ledger: Ledger,
) -> Career {
  Career { week, last_pace, records, ledger }
}

pub fn Career.best_cents(self, pace: Pace) -> Int? {
  @records.first_where(record => record.pace == pace)?.cents
}

// Returns false if another tab has already begun one.
pub fn Career.start_week(edit self, seed: Int, pace: Pace) -> Bool {
  claim result == (old @week is none)
  claim if not result { identical(self, old self) }
  claim if result {
    @week is some(week) and week.seed == seed and week.pace == pace and week.sheets.is_empty()
  }

  claim if result { @last_pace == pace and @records == old @records }

  if @week is not none { return false }
  @week = Week(seed, pace)
  @last_pace = pace
  true
}

// `seen` is the week as the player saw it when they chose to leave. Returns false if another tab
// has added to it since, or has begun another.
pub fn Career.leave_week(edit self, seen: Week) -> Bool {
  claim result == (@week is none)
  claim identical(self, Career { ..old self, week: @week, ledger: @ledger })

  // No letter is thrown away that the player hadn't seen.
  claim if old @week == seen { @week is none } else { @week == old @week }

  // The week's goods and client drop out of the ledger, and nothing else does.
  claim if old @week == seen {
    is_dropped(old @ledger, cast_for(seen.seed).passing_words(), @ledger)
  } else {
    @ledger == old @ledger
  }

  if @week == seen {
    @week = none
    @ledger.drop(cast_for(seen.seed).passing_words())
  }

  @week is none
}

// Returns false if another tab has already filed that day's letter, or has begun another week.
pub fn Career.file(edit self, seed: Int, sheet: Sheet) -> Bool {
  claim result == (old @week is some(was) and was.seed == seed and was.today() == sheet.day)
  claim if not result { identical(self, old self) }
  claim if result {
    old @week is some(was)
      and @week is some(now)
      and now.seed == was.seed
      and now.pace == was.pace
      and now.sheets == was.sheets + [sheet]
  }

  claim if result {
    is_entered(old @ledger, pairs_for(sheet.tokens, sheet.scraps, sheet.notebook), @ledger)
  }

  // Only a whole week sets a record, which is its five letters' pay, and only at its own pace.
  claim every pace: Pace {
    @best_cents(pace)
      == if result and sheet.day == :friday and @week is some(week) and week.pace == pace {
        better_of((old self).best_cents(pace), week.daily_cents().sum())
      } else {
        (old self).best_cents(pace)
      }
  }

  var week = @week else return false
  if week.seed != seed or not week.file(sheet) { return false }
  if week.today() is none {
    @note(Payday { pace: week.pace, cents: week.daily_cents().sum() })
  }

  @week = week
  @ledger.enter(sheet.pairs())
  true
}

fn Career.note(edit self, payday: Payday) {
  claim identical(self, Career { ..old self, records: @records })
  claim every pace: Pace {
    @best_cents(pace)
      == if pace == payday.pace {
        better_of((old self).best_cents(pace), payday.cents)
      } else {
        (old self).best_cents(pace)
      }
  }

  if @best_cents(payday.pace) is some(best) and best >= payday.cents { return }
  @records.retain(record => record.pace != payday.pace)
  @records.push(payday)
}

spec fn better_of(record: Int?, cents: Int) -> Int? { max(record else cents, cents) }
