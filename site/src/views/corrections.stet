// A letter's misreadings as a table, from which a scrap can be taught with one click.
import fields
import extra/data_table
import ../rules/easy { easy_scrap }
import ../rules/marking { Misreading }
import ../rules/notebook { Notebook }
import ../rules/scrap { Scrap, Word }
import ./misreading_cell { MisreadingCell }

data Correction { id: Text, said: Word, wrote: Scrap, typed: Text, shortest: Text?, easy: Text? }
Correction is fields.Fields

// `notebook` is the one that the letter was typed from.
pub view Corrections(misreadings: [Misreading], notebook: Notebook) {
  live rows = List.filled_by(misreadings.size, at => correction(at, misreadings[at], notebook))

  // A column with no width takes 120 pixels or more, and they all have to fit in 690.
  live columns = [
    data_table.column("said", "He said", width: 130),
    data_table.column("wrote", "You wrote"),
    data_table.column("typed", "She typed"),
    data_table.column("shortest", "Shortest", width: 90),
    data_table.column("easy", "Easy"),
    data_table.column("lesson", "Keep yours?", sortable: false, width: 100, has_data: false),
  ]
  live table = data_table.table(@rows, row => row.id, @columns, is_paged: false)

  <section class="sheet">
    <h2>"What went wrong"</h2>
    <data_table.Table table={@table} label="Misreadings">
      view cell(row, field) {
        <MisreadingCell
          field={field}
          said={row.said}
          wrote={row.wrote}
          typed={row.typed}
          earlier_shortest={:in_letter(row.shortest)}
          earlier_easy={:in_letter(row.easy)}
        />
      }
    </data_table.Table>
  </section>
}

fn correction(at: Int, misreading: Misreading, notebook: Notebook) -> Correction {
  Correction {
    id: "{at}",
    said: misreading.token.word,
    wrote: misreading.scrap,
    typed: misreading.typed,
    shortest: misreading.shortest,
    easy: easy_scrap(misreading.token.word, notebook),
  }
}
