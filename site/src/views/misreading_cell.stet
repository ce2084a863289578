// The cells that "What went wrong" and the slips have in common.
import widgets/toasts
import ../game
import ../rules/notebook { Lesson }
import ../rules/scrap { Scrap, Word }
import ../rules/typist { expand }
import ./suggestion { Earlier, EasySuggestion, ShortestSuggestion }

// `field` names the cell's column.
pub view MisreadingCell(
  field: Str,
  said: Word,
  wrote: Scrap,
  typed: Str,
  earlier_shortest: Earlier = :no_letter,
  earlier_easy: Earlier = :no_letter,
) {
  match field {
    "said" => "{said}"
    "wrote" => <span class="handwriting">{wrote}</span>
    "typed" => <span class="typewritten">{typed}</span>
    "shortest" => <span class="suggestion handwriting">
      <ShortestSuggestion word={said} earlier={earlier_shortest}/>
    </span>
    "easy" => <span class="easy handwriting">
      <EasySuggestion word={said} earlier={earlier_easy}/>
    </span>
    else => <TeachButton lesson={Lesson { scrap: wrote, word: said }}/>
  }
}

view TeachButton(lesson: Lesson) {
  fn teach() {
    refusal = game.teach(lesson) else return
    toasts.show(refusal.explain(lesson.scrap), kind: :warning)
  }

  live is_taught = game.notebook.lessons.has(lesson)

  // She may guess it by herself, if the lesson that misled her has been forgotten.
  live is_known = expand(lesson.scrap, game.notebook) == lesson.word

  <button
    class="small"
    disabled={@is_known}
    aria-label="Teach her {lesson.scrap} for {lesson.word}"
    on.click={teach()}
  >
    if @is_taught { "Taught" } else if @is_known { "Works now" } else { "Teach it" }
  </button>
}
