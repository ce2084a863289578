// The typist's notebook, where the player teaches her abbreviations.
import icons { Icon }
import widgets/combobox
import ../game
import ../rules/notebook { Lesson, max_lessons }
import ../rules/capacity { fit_edit }
import ../rules/scrap { Scrap, Word, without_apostrophes }
import ../rules/vocabulary { guess, vocabulary }

const most_completions = 6
const scrap_capacity = 24

pub view Lessons(has_pins: Bool = false) {
  live lessons = game.notebook.lessons

  <section class="sheet" aria-label="Miss Pym's notebook" tabindex="-1">
    <header>
      <h2>"Miss Pym's notebook"</h2>
      <p class="count">"{@lessons.size} of {max_lessons}"</p>
    </header>
    if @lessons.is_empty() {
      <p class="note">
        "It's blank. Whatever you teach her beats her guesses, so one letter can stand for a long word."
      </p>
    } else {
      <ul>
        for lesson in @lessons { <LessonLine lesson={lesson} has_pin={has_pins}/> }
      </ul>
      if has_pins {
        <p class="note">"Pin a lesson, and the advice will keep it."</p>
      }
    }
    <LessonForm/>
  </section>
}

view LessonLine(lesson: Lesson, has_pin: Bool) {
  live is_pinned = game.notebook.is_pinned(lesson)

  <li class="lesson">
    if has_pin {
      <button
        class="ghost icon small pin"
        aria-label="Pin {lesson.scrap}"
        aria-pressed={@is_pinned}
        on.click={game.set_pin(lesson, not @is_pinned)}
      >
        <Icon name={icons.pin}/>
      </button>
    }
    <span class="handwriting">{lesson.scrap}</span>
    " = "
    <span class="typewritten">{lesson.word}</span>
    " "
    if guess(lesson.scrap, vocabulary) is some(usual) and usual != lesson.word {
      <span class="note">"no longer “{usual}”"</span>
    }
    <button
      class="ghost icon small"
      aria-label="Forget {lesson.scrap}"
      on.click={game.forget(lesson.scrap)}
    >
      <Icon name={icons.x}/>
    </button>
  </li>
}

view LessonForm() {
  var scrap = ""
  var word = ""
  var problem: Text? = none

  fn submit() {
    @problem = try_to_teach(tidy(without_apostrophes(@scrap)), tidy(@word))
    if @problem is not none { return }
    @scrap = ""
    @word = ""
    Window.focus("new-scrap")
  }

  // A complaint about a full notebook or a clash is out of date once a lesson has been forgotten.
  task clear_problem {
    restart on game.notebook, @scrap, @word

    @problem = none
  }

  <form on.submit={submit()}>
    <label>
      "Scrap"
      <input
        id="new-scrap"
        class="handwriting"
        value={@scrap}
        autocomplete="off"
        autocapitalize="off"
        spellcheck="false"
        on.input={@scrap = fit_edit(@scrap, value, scrap_capacity)}
      />
    </label>
    <label>
      "Means"
      <combobox.Combobox
        aria-label="Means"
        text={@word}
        options={completions(tidy(@word))}
        maxlength="24"
        autocapitalize="off"
        on.input={@word = value}
        on.pick={@word = value}
      >
        view row(choice) { {choice} }
      </combobox.Combobox>
    </label>
    <button>"Teach"</button>
  </form>
  if @problem is some(problem) { <p class="problem" role="alert">{problem}</p> }
}

fn tidy(text: Str) -> Text { text.trim().lower_ascii() }

fn completions(start: Str) -> List<Text> {
  if start.size < 2 { return [] }
  vocabulary
    .filter(word => word.starts_with(start) and word != start)
    .first_items(most_completions)
    .list()
}

// Returns what to tell the player if it didn't work.
fn try_to_teach(scrap: Str, word: Str) -> Text? {
  if scrap.is_empty() or word.is_empty() { return "Give her both a scrap and its word." }
  (some(valid_scrap), some(valid_word)) = (Scrap.of(scrap), Word.of(word))
    else return "Use only the letters a to z, and one word at a time."
  refusal = try game.teach(Lesson { scrap: valid_scrap, word: valid_word })
  refusal.explain(scrap)
}
