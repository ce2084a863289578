// Watches the saved texts, and holds the notices of what's been set aside. rules/save.stet says
// when each notice starts and stops.
import json { Json }
import storage
import ./game { career_key, notebook_key }
import ./rules/save { Notice, parts_replaced, parts_set_aside, with_notices_of }

pub var notices: List<Notice> = []

// These two only read what the game's own slots save. With nothing saved, nothing is unreadable.
live career_text = storage.slot(career_key, "\{}", from_text: as_written)
live notebook_text = storage.slot(notebook_key, "\{}", from_text: as_written)
live texts = [@career_text.value, @notebook_text.value]

fn as_written(saved: Str) -> Text? { Text(saved) }

// The texts that the player has heard enough about.
data Dismissed { texts: List<Text> = [] }
Dismissed is Json

live dismissed = storage.slot("dismissed", Dismissed {})

live set_aside = parts_set_aside(@career_text.value, @notebook_text.value)

live undismissed = @set_aside.filter(part => {
  text = if part == :notebook { @notebook_text.value } else { @career_text.value }
  not @dismissed.value.texts.has(text)
})

live replaced = parts_replaced(@notices, game.career, game.notebook, @set_aside)

task start_notices {
  restart on @undismissed

  @notices = with_notices_of(@undismissed, @notices, game.screen is :dictation(_))
}

task stop_notices {
  restart on @replaced

  @notices = @notices.filter(notice => not @replaced.has(notice.part))
}

// Once a text has been saved over, the same fault would be a new loss.
task drop_old_dismissals {
  restart on @texts

  current = copy @texts
  @dismissed.change(it => it.texts.retain(text => current.has(text)))
}

pub fn dismiss() {
  @dismissed.set(Dismissed { texts: @texts })
  @notices = []
}
