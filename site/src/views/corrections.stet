// A letter's misreadings as a table, from which a scrap can be taught with one click.
import fields
import extra/data_table
import widgets/toasts
import ../game
import ../rules/easy { easy_scrap }
import ../rules/marking { Misreading }
import ../rules/notebook { Lesson, Notebook }
import ../rules/scrap { Scrap, Word }
import ../rules/typist { expand }
import ./lessons { explain }
import ./suggestion { EasySuggestion, Suggestion }

data Correction { id: Text, said: Word, wrote: Scrap, typed: Text, shortest: Text?, easy: Text? }
Correction is fields.Fields

// `notebook` is the one that the letter was typed from.
pub view Corrections(misreadings: [Misreading], notebook: Notebook) {
  live rows = List.filled_by(misreadings.size, at => correction(at, misreadings[at], notebook))

  // A column with no width takes 120 pixels or more, and they all have to fit in 690.
  live columns = [
    data_table.column("said", "He said", width: 130),
    data_table.column("wrote", "You wrote"),
    data_table.column("typed", "She typed"),
    data_table.column("shortest", "Shortest", width: 90),
    data_table.column("easy", "Easy"),
    data_table.column("lesson", "Keep yours?", sortable: false, width: 100, has_data: false),
  ]
  live table = data_table.table(@rows, row => row.id, @columns, is_paged: false)

  <section class="sheet">
    <h2>"What went wrong"</h2>
    <data_table.Table table={@table} label="Misreadings">
      view cell(row, field) {
        match field {
          "said" => "{row.said}"
          "wrote" => <span class="handwriting">{row.wrote}</span>
          "typed" => <span class="typewritten">{row.typed}</span>
          "shortest" => <span class="suggestion handwriting">
            <Suggestion word={row.said} was={row.shortest}/>
          </span>
          "easy" => <span class="easy handwriting">
            <EasySuggestion word={row.said} was={row.easy}/>
          </span>
          else => <TeachButton lesson={Lesson { scrap: row.wrote, word: row.said }}/>
        }
      }
    </data_table.Table>
  </section>
}

fn correction(at: Int, misreading: Misreading, notebook: Notebook) -> Correction {
  Correction {
    id: "{at}",
    said: misreading.token.word,
    wrote: misreading.scrap,
    typed: misreading.typed,
    shortest: misreading.shortest,
    easy: easy_scrap(misreading.token.word, notebook),
  }
}

pub view TeachButton(lesson: Lesson) {
  fn teach() {
    refusal = game.teach(lesson) else return
    toasts.show(explain(refusal, lesson.scrap), kind: :warning)
  }

  live is_taught = game.notebook.lessons.has(lesson)

  // She may guess it by herself, if the lesson that misled her has been forgotten.
  live is_known = expand(lesson.scrap, game.notebook) == lesson.word

  <button
    class="small"
    disabled={@is_known}
    aria-label="Teach her {lesson.scrap} for {lesson.word}"
    on.click={teach()}
  >
    if @is_taught { "Taught" } else if @is_known { "Works now" } else { "Teach it" }
  </button>
}
