// Keeps track of what was saved and couldn't be read, so that the player can be told.
import json { Json }
import storage
import ./game { career_key, notebook_key }
import ./rules/career { are_records_readable, is_ledger_readable, is_week_readable }
import ./rules/notebook { Notebook }
import ./rules/timetable { Pace }

pub type Loss = week | notebook | best_weeks | ledger

// Each is listed until it's dismissed or replaced, even if saving something else clears its text
// away, as a new week does to the best weeks' text.
pub var set_aside: List<Loss> = []

// A ledger that goes bad during a dictation is replaced as that letter is filed, before the notice
// has been shown. So that notice stays until it's dismissed.
var was_ledger_lost_unseen = false

// These two only read what the game's own slots save. With nothing saved, nothing is unreadable.
live career_text = storage.slot(career_key, "\{}", from_text: as_written)
live notebook_text = storage.slot(notebook_key, "\{}", from_text: as_written)
live texts = [@career_text.value, @notebook_text.value]

// The texts that the player has heard enough about.
data Dismissed { texts: List<Text> = [] }
Dismissed is Json

live dismissed = storage.slot("dismissed", Dismissed {})

fn as_written(saved: Str) -> Text? { Text(saved) }

live unreadable = Loss.all.filter(loss => {
  saved = if loss == :notebook { @notebook_text.value } else { @career_text.value }
  not is_readable(loss, saved) and not @dismissed.value.texts.has(saved)
})

fn is_readable(loss: Loss, saved: Str) -> Bool {
  match loss {
    :week => is_week_readable(saved)
    :notebook => json.try_decode<Notebook>(saved) is not none
    :best_weeks => are_records_readable(saved)
    :ledger => is_ledger_readable(saved)
  }
}

live unreplaced = Loss.all.filter(loss => match loss {
  :week => game.career.week is none
  :notebook => game.notebook.lessons.is_empty()
  :best_weeks => Pace.all.all(pace => game.career.best_cents(pace) is none)
  :ledger => {
    @was_ledger_lost_unseen
      or game.career.ledger.letters.is_empty()
      or not is_ledger_readable(@career_text.value)
  }
})

task add_new_losses {
  restart on @unreadable

  if game.screen is :dictation(_) and @unreadable.has(:ledger) and not @set_aside.has(:ledger) {
    @was_ledger_lost_unseen = true
  }

  @set_aside = Loss.all.filter(loss => @set_aside.has(loss) or @unreadable.has(loss))
}

task drop_replaced_losses {
  restart on @unreplaced

  @set_aside = @set_aside.filter(loss => @unreplaced.has(loss))
}

// Once a text has been saved over, the same fault would be a new loss.
task drop_old_dismissals {
  restart on @texts

  current = copy @texts
  @dismissed.change(it => it.texts.retain(text => current.has(text)))
}

pub fn dismiss() {
  @dismissed.set(Dismissed { texts: @texts })
  @set_aside = []
  @was_ledger_lost_unseen = false
}
