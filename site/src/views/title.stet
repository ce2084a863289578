// The first screen, which explains the job and starts a week.
import ../game
import ../rules/tally { dollars }
import ../rules/timetable { Pace }
import ../scene/stage { Stage }
import ./trial { Trial }

pub view Title() {
  <Stage mood={:waiting} activity={:sitting} calendar="Monday">
    <p>"Ah, the new secretary. I talk, you scribble, Miss Pym types it up. Do keep up."</p>
  </Stage>
  <div class="thirds">
    <TheJob/>
    <Trial example="thank y fr yr cust"/>
    <NewWeek/>
  </div>
}

view TheJob() {
  <section class="sheet">
    <h2>"The job"</h2>
    <ol>
      <li><b>"He talks too fast."</b>" Keep up by leaving out letters: “cstmr” for “customer”."</li>
      <li>
        <b>"She never listens."</b>
        " She turns each scrap into the commonest word that has the same first letter, and the rest in order."
      </li>
      <li>
        <b>"She can be taught."</b>
        " Between letters, give her up to five abbreviations of your own."
      </li>
    </ol>
  </section>
}

view NewWeek() {
  var pace = game.career.last_pace

  <form class="sheet" on.submit={game.start_week(@pace)}>
    <h2>"How fast does he pace?"</h2>
    <fieldset aria-label="Pace">
      for choice in Pace.all {
        <label class="pace">
          <input
            type="radio"
            name="pace"
            aria-label={choice.title}
            checked={@pace == choice}
            on.change={@pace = choice}
          />
          <b>{choice.title}</b>
          <span class="speed">
            "{choice.speed(:monday)}–{choice.speed(:friday)} words a minute"
          </span>
          if game.career.best_cents(choice) is some(cents) {
            <span class="best">"Best week: {dollars(cents)}"</span>
          }
        </label>
      }
    </fieldset>
    <button class="primary large">"Start the week"</button>
  </form>
}
