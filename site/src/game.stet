// What's saved, which screen is showing, and the moves between screens.
import storage
import ./rules/career { Career, Week }
import ./rules/notebook { Notebook }
import ./rules/timetable { Pace }

pub type Screen = title | desk

pub var screen = Screen.title

live saved_notebook = storage.slot("notebook", Notebook())
live saved_career = storage.slot("career", Career {})

pub live notebook = @saved_notebook.value
pub live career = @saved_career.value

pub fn go_to(next: Screen) {
  @screen = next
  Window.scroll_to("top")
}

pub fn start_week(pace: Pace) {
  week = Week(Random.below(1_000_000_000), pace)
  @saved_career.change(it => it.week = copy week)
  go_to(:desk)
}
