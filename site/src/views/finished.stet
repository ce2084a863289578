// Miss Pym types the letter up, and then Mr Bellows reads it.
import ../game
import ../rules/career { Sheet }
import ../rules/layout { misreadings, text_of, worst_howler }
import ../rules/letter { capitalized }
import ../rules/marking { Entry }
import ../rules/phrases { Day }
import ../rules/tally { Tally, dollars, tally }
import ../scene/boss { mood_for }
import ../scene/stage { Stage }
import ../sound
import ./corrections { Corrections }
import ./lessons { Lessons }
import ./typed_letter { Carriage, TypedLetter }

const keystroke_time = 35ms

// She stops after a misreading, to give the player time to enjoy it.
const comic_pause = 400ms

// A letter that's reopened was typed long ago, so it shows at once.
pub view Finished(sheet: Sheet, is_reopened: Bool = false) {
  var is_typing = not is_reopened
  var carriage = Carriage {}

  live entries = sheet.entries()
  live mistakes = misreadings(@entries)

  task type_it_up {
    run while @is_typing

    for at, entry in copy @entries {
      for characters in 0..=text_of(entry).size {
        @carriage = Carriage { entry: at, characters }
        if characters % 2 == 1 { sound.clack() }
        await sleep(keystroke_time)
      }

      if entry.token()?.ends_paragraph == true { sound.bell() }
      if entry is :misread(_) { await sleep(comic_pause) }
    }

    await sleep(comic_pause)
    finish()
  }

  fn finish() {
    @is_typing = false
    sound.thump()
  }

  // The player may still be scribbling as this screen appears. So the focus goes to no button, and
  // a space doesn't scroll the page.
  <div
    class="spread"
    tabindex="-1"
    autofocus
    on.keydown.space={if event.target_is_self { event.prevent_default() }}
  >
    <TypedLetter
      day={sheet.day}
      entries={@entries}
      carriage={if @is_typing { some(@carriage) } else { none }}
    />
    <div class="column">
      if @is_typing {
        <Stage mood={:waiting} activity={:typing} calendar={sheet.day.title}>
          <p>"Type that up, Miss Pym. Exactly as it's written."</p>
        </Stage>
        <PadBeingRead entries={@entries} current={@carriage.entry} on.skip={finish()}/>
      } else {
        <Reaction day={sheet.day} entries={@entries}/>
        <Wages day={sheet.day} total={tally(@entries)} is_reopened={is_reopened}/>
        <Lessons/>
      }
    </div>
    if not @is_typing and not @mistakes.is_empty() {
      <Corrections misreadings={@mistakes} notebook={sheet.notebook}/>
    }
  </div>
}

view PadBeingRead(entries: [Entry], current: Int, on.skip) {
  <section class="sheet pad">
    // This is kept clear of where the next screen's button will be, in case it's clicked twice.
    <header>
      <h2>"What you wrote"</h2>
      <button class="small" on.click={on.skip()}>"Skip to the end"</button>
    </header>
    <p class="handwriting">
      for at, entry in entries key at {
        scrap = entry.scrap() else continue
        <span class.current={at == current}>{scrap}</span>
        " "
      }
    </p>
  </section>
}

view Reaction(day: Day, entries: [Entry]) {
  grade = tally(entries).grade()

  <Stage mood={mood_for(grade)} activity={:sitting} calendar={day.title}>
    <p class="remark" role="status">
      if worst_howler(entries) is some(howler) {
        "“{capitalized(howler.typed)}”? I said “{howler.token.dress(howler.token.word)}”! "
      }
      {grade.remark}
    </p>
  </Stage>
}

view Wages(day: Day, total: Tally, is_reopened: Bool) {
  <section class="sheet">
    <h2>"{day.title}'s wages"</h2>
    <dl class="figures">
      <div>
        <dt>"{total.right} of {total.words()} words right"</dt>
        <dd>{dollars(total.wage())}</dd>
      </div>
      <div>
        <dt>"{total.letters_saved.with_noun("letter", "letters")} saved in those"</dt>
        <dd>{dollars(total.bonus())}</dd>
      </div>
      <div>
        <dt>"{total.misread} misread, {total.missed} missed, {total.extra} extra"</dt>
        <dd>"—"</dd>
      </div>
      <div class="total"><dt>"Total"</dt><dd>{dollars(total.cents())}</dd></div>
    </dl>
    <button class="primary large" on.click={game.go_to(:desk)}>
      if is_reopened {
        "Back to the briefing"
      } else if Day.all.get(Int(day) + 1) is some(next) {
        "On to {next.title}"
      } else {
        "Collect your pay"
      }
    </button>
  </section>
}
