// What's saved, which screen is showing, and the moves between screens.
import storage
import widgets/toasts
import ./rules/advice { Advice }
import ./rules/career { Career, Sheet, Week }
import ./rules/letter { Token, compose }
import ./rules/notebook { Lesson, Notebook, Refusal }
import ./rules/phrases { Day }
import ./rules/save { read_career }
import ./rules/scrap { scraps_in }
import ./rules/timetable { Pace }

// All that a dictation needs is fixed when it starts, so that another tab can't change it midway.
pub data Assignment { seed: Int, day: Day, tokens: List<Token>, speed: Int, notebook: Notebook }

pub type Screen = desk | dictation(Assignment) | finished(Sheet) | reopened(Sheet) | night_school

pub var screen = Screen.desk

pub const notebook_key = "notebook"
pub const career_key = "career"

live saved_notebook = storage.slot(notebook_key, Notebook())
live saved_career = storage.slot(career_key, Career(), from_text: read_career)

pub live notebook = @saved_notebook.value
pub live career = @saved_career.value

pub fn go_to(next: Screen) {
  @screen = next
  Window.scroll_to("top")
}

pub fn start_week(pace: Pace) {
  seed = Random.below(1_000_000_000)
  if not @saved_career.change(it => it.start_week(seed, pace)) {
    toasts.show("A week has already begun in another tab.")
  }

  go_to(:desk)
}

pub fn take_letter(week: Week, day: Day) {
  claim before go_to(next) {
    next is :dictation(assignment)
      and assignment.day == day
      and assignment.speed == week.pace.speed(day)
      and assignment.seed == week.seed
      and assignment.tokens == compose(week.seed, day)
      and assignment.notebook == @notebook
  }

  go_to(:dictation(Assignment {
    seed: week.seed,
    day,
    tokens: week.letter(day),
    speed: week.pace.speed(day),
    notebook: @notebook,
  }))
}

pub fn hand_in(pad: Str) {
  :dictation(assignment) = copy @screen else return
  sheet = Sheet {
    day: assignment.day,
    tokens: assignment.tokens,
    scraps: scraps_in(pad),
    notebook: assignment.notebook,
  }

  if not @saved_career.change(it => it.file(assignment.seed, sheet)) {
    toasts.show("The week has moved on in another tab, so this letter won't be paid for.")
  }

  go_to(:finished(sheet))
}

pub fn reopen(week: Week, day: Day) {
  // It's the very sheet that was filed for that day, with the notebook that it was typed from.
  claim before go_to(next) {
    next is :reopened(sheet) and week.sheets.has(sheet) and sheet.day == day
  }

  claim never uses Storage

  sheet = week.sheets.get(Int(day)) else return
  go_to(:reopened(sheet))
}

pub fn go_to_night_school() {
  claim before go_to(_) { @screen is :desk }

  if @screen is :desk { go_to(:night_school) }
}

// Lessons are only given between letters.
pub fn teach(lesson: Lesson) -> Refusal? { @saved_notebook.change(it => it.teach(lesson)) }

pub fn forget(scrap: Str) { @saved_notebook.change(it => it.forget(scrap)) }

pub fn set_pin(lesson: Lesson, is_pinned: Bool) {
  @saved_notebook.change(it => it.set_pin(lesson, is_pinned))
}

pub fn take_advice(advice: Advice) {
  @saved_career.read_again()
  jottings = @career.ledger.jottings()
  if not @saved_notebook.change(it => advice.follow(edit it, jottings)) {
    toasts.show("Things have moved on in another tab, so look at the advice again.")
  }
}

pub fn leave_week(seen: Week) {
  if not @saved_career.change(it => it.leave_week(seen)) {
    toasts.show("The week has moved on in another tab, so it's been kept.")
  }

  go_to(:desk)
}
