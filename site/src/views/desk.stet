// The screen between letters: the title before a week, the payslip after it, or else a briefing.
import ../game
import ../rules/career { Week }
import ../rules/letter { cast_for }
import ../rules/phrases { Day }
import ../rules/tally { cents_per_letter_saved, cents_per_word }
import ../scene/stage { Stage }
import ./lessons { Lessons }
import ./payslip { Payslip }
import ./title { Title }
import ./trial { Trial }

pub view Desk() {
  match game.career.week {
    none => <Title/>
    some(week) if week.today() is some(day) => <Morning week={week} day={day}/>
    some(week) => <Payslip week={week}/>
  }
}

view Morning(week: Week, day: Day) {
  <Stage mood={:waiting} activity={:sitting} calendar={day.title}><p>{day.greeting}</p></Stage>
  <div class="thirds">
    <Briefing week={week} day={day}/>
    <Lessons/>
    <Trial/>
  </div>
}

view Briefing(week: Week, day: Day) {
  cast = cast_for(week.seed)

  <section class="sheet">
    <h2>"{day.title}: {day.subject}"</h2>
    <p class="memo">
      "A letter to "<b>{cast.client}</b>" about "<b>{cast.goods}</b>". "
      "It's {week.letter(day).size} words long, at {week.pace.speed(day)} words a minute."
    </p>
    <p class="wages">
      "You earn {cents_per_word}¢ for each word that she gets right, and {cents_per_letter_saved}¢ more for each letter that you left out of it."
    </p>
    <p class="hint">
      "Put a space after each scrap. Skip capitals and punctuation, and if you fall behind, skip words."
    </p>
    if not week.sheets.is_empty() { <FiledLetters week={week}/> }
    <button class="primary large" autofocus on.click={game.take_letter(week, day)}>
      "Take the letter"
    </button>
  </section>
}

view FiledLetters(week: Week) {
  <div class="filed">
    <p class="hint">"Read again:"</p>
    for sheet in week.sheets key sheet.day {
      <button
        class="small"
        aria-label="Read {sheet.day.title}'s letter"
        on.click={game.reopen(week, sheet.day)}
      >
        {sheet.day.title}
      </button>
    }
  </div>
}
