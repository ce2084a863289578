// The office after dark, where the player goes over the ledger.
import ../game
import ../rules/slips { slips_in }
import ../scene/stage { Stage }
import ./advice_sheet { AdviceSheet }
import ./lessons { Lessons }
import ./slip_table { SlipTable }

pub view NightSchool() {
  live jottings = game.career.ledger.jottings()
  live slips = slips_in(@jottings, game.notebook)

  <div class="column school" tabindex="-1" autofocus>
    <header>
      <h2>"Night school"</h2>
      <button on.click={game.go_to(:desk)}>"Back to work"</button>
    </header>
    <Stage mood={:waiting} activity={:sitting} calendar="Night">
      <p>"Still here? Then let us go through the ledger. There is no overtime."</p>
    </Stage>
    <div class="thirds"><AdviceSheet/><Lessons has_pins/></div>
    <SlipTable slips={@slips} letters={game.career.ledger.letters.size}/>
  </div>
}
