// The office after dark, where the player goes over the ledger.
import ../game
import ../rules/drill { words_to_drill }
import ../rules/slips { slips_in }
import ../scene/stage { Stage }
import ./advice_sheet { AdviceSheet }
import ./drill_pad { DrillPad }
import ./lessons { Lessons }
import ./slip_table { SlipTable }

pub view NightSchool() {
  var is_drilling = false

  live slips = slips_in(game.career.ledger.jottings(), game.notebook)
  live words = words_to_drill(@slips, game.notebook)

  fn stop_drill() {
    @is_drilling = false
    Window.focus("start-drill")
  }

  <div class="column school" tabindex="-1" autofocus>
    <header>
      <h2>"Night school"</h2>
      <button on.click={game.go_to(:desk)}>"Back to work"</button>
    </header>

    // The drill has the screen to itself, since the slips would give away its answers.
    if @is_drilling {
      <DrillPad words={@words} on.stop={stop_drill()}/>
    } else {
      <Stage mood={:waiting} activity={:sitting} calendar="Evening" is_night>
        <p>"Still here? Then let us go through the ledger. There is no overtime."</p>
      </Stage>
      <div class="thirds">
        <AdviceSheet/>
        <Lessons has_pins/>
        <DrillOffer words={@words.size} on.start={@is_drilling = true}/>
      </div>
      <SlipTable slips={@slips} letters={game.career.ledger.letters.size}/>
    }
  </div>
}

view DrillOffer(words: Int, on.start) {
  <section class="sheet">
    <h2>"The drill"</h2>
    if words == 0 {
      <p>"There's nothing to drill."</p>
    } else {
      <p>
        "He calls out {words.with_noun("word", "words")} from your slips. Find a scrap for each that she gets right, and that's shorter than the word if one can be."
      </p>
      <p class="note">"There's no clock and no pay, and you can stop at any point."</p>
      <button id="start-drill" class="large" on.click={on.start()}>"Start the drill"</button>
    }
  </section>
}
