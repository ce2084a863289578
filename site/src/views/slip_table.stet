// The slips as a table, from which a scrap can be taught with one click.
import fields
import extra/data_table
import ../rules/scrap { Scrap, Word }
import ../rules/slips { Slip }
import ./misreading_cell { MisreadingCell }

data SlipRow { said: Word, wrote: Scrap, typed: Text, times: Int, cents: Int }
SlipRow is fields.Fields

fn row_for(slip: Slip) -> SlipRow {
  SlipRow {
    said: slip.jotting.word,
    wrote: slip.jotting.scrap,
    typed: slip.typed,
    times: slip.times,
    cents: slip.cents,
  }
}

pub view SlipTable(slips: [Slip], letters: Int) {
  live columns = [
    data_table.column("said", "He said", sortable: false),
    data_table.column("wrote", "You wrote", sortable: false),
    data_table.column("typed", "She types", sortable: false),
    data_table.column("times", "Times", sortable: false, numeric: true),
    data_table.column("cents", "Cost", sortable: false, numeric: true),
    data_table.column("shortest", "Shortest", sortable: false, has_data: false),
    data_table.column("easy", "Easy", sortable: false, has_data: false),
    data_table.column("lesson", "Keep yours?", sortable: false, has_data: false),
  ]

  // It's in pages, since Tab can outrun a long list that only draws the rows in view.
  live table = data_table.table(slips.map(row_for), row => "{row.said} {row.wrote}", @columns)

  // A row goes once it's taught, and this then takes the focus.
  <section class="sheet slips" aria-label="Your slips" tabindex="-1">
    <h2>"Your slips"</h2>
    if letters == 0 {
      <p class="note">"No slips yet. The ledger fills up as you hand letters in."</p>
    } else if slips.is_empty() {
      <p class="note">"No slips. She would get every word in the ledger right."</p>
    } else {
      <p class="note">
        "The ledger has {letters.with_noun("letter", "letters")}. This is what she would misread with her notebook as it is now."
      </p>
      <data_table.Table table={@table} label="Slips">
        view cell(row, field) {
          match field {
            "times" => "{row.times}"
            "cents" => "{row.cents}¢"
            else => <MisreadingCell
              field={field}
              said={row.said}
              wrote={row.wrote}
              typed={row.typed}
            />
          }
        }
      </data_table.Table>
      <data_table.Footer table={@table} label="Pages of slips"/>
    }
  </section>
}
