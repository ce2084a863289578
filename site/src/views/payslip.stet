// The end of the week: what it earned, and its five letters to read again.
import fields
import extra/data_table
import widgets/tabs
import ../game
import ../rules/career { Sheet, Week }
import ../rules/phrases { Day }
import ../rules/tally { dollars, tally }
import ../scene/boss { mood_for }
import ../scene/stage { Stage }
import ./typed_letter { TypedLetter }

// "Work another week" may come up under a finger that's still tapping the last screen's button.
const settling_time = 2s

data Shift { day: Text, right: Text, stamp: Text, pay: Text }
Shift is fields.Fields

fn shift_for(sheet: Sheet) -> Shift {
  total = tally(sheet.entries())
  Shift {
    day: sheet.day.title.first_bytes(3),
    right: "{total.right} of {total.words()}",
    stamp: total.grade().stamp,
    pay: dollars(total.cents()),
  }
}

pub view Payslip(week: Week) {
  var can_leave = false

  live cents = week.daily_cents().sum()
  live best = game.career.best_cents(week.pace) else @cents
  live grade = tally(week.sheets.flat_map(sheet => sheet.entries())).grade()
  live columns = [
    data_table.column("day", "Day", sortable: false),
    data_table.column("right", "Right", sortable: false),
    data_table.column("stamp", "Verdict", sortable: false),
    data_table.column("pay", "Pay", sortable: false, numeric: true),
  ]
  live table = data_table.table(week.sheets.map(shift_for), shift => shift.day, @columns)

  // Another tab can put a different week's payslip in this one's place.
  task settle {
    restart on week

    @can_leave = false
    await sleep(settling_time)
    @can_leave = true
  }

  <div class="spread">
    <div class="column">
      <Stage mood={mood_for(@grade)} activity={:reading} calendar="Saturday">
        <p>
          if @cents > 0 {
            "{dollars(@cents)}! Don't spend it all at once."
          } else {
            "Five letters, and not one word. Remarkable."
          }
        </p>
      </Stage>
      <section class="sheet">
        <h2>"Your payslip"</h2>
        <data_table.Table table={@table} label="The week's pay" cards={false}/>
        <p class="total"><span>"Total"</span>" "<span>{dollars(@cents)}</span></p>
        <p class="record">
          if @cents == @best {
            "That's your best week at a {week.pace.name}."
          } else {
            "Your best week at a {week.pace.name} paid {dollars(@best)}."
          }
        </p>
        <button class="primary large" disabled={not @can_leave} on.click={game.leave_week(week)}>
          "Work another week"
        </button>
        <p class="caution">"Another week clears these five letters."</p>
      </section>
    </div>
    <CarbonCopies sheets={week.sheets}/>
  </div>
}

view CarbonCopies(sheets: [Sheet]) {
  var day = Day.friday

  <div class="copies">
    <tabs.Tabs
      id="copies"
      aria-label="The week's letters"
      items={Day.all}
      selected={@day}
      on.select={@day = value}
    >
      view label(choice) { {choice.title.first_bytes(3)} }
    </tabs.Tabs>
    <tabs.Panel id="copies">
      <TypedLetter day={@day} entries={sheets[Int(@day)].entries()} carriage={none}/>
    </tabs.Panel>
  </div>
}
