// He calls out one word at a time, and she types each scrap at once.
import ../game
import ../rules/drill { Attempt, Drill, easy_hint }
import ../rules/scrap { Scrap, Word, finished_scraps_in, scraps_in }
import ../rules/shortest { shortest_scrap }
import ../scene/boss { Mood }
import ../scene/stage { Stage }

pub view DrillPad(words: [Word], on.stop) {
  var drill = Drill(words)
  var pad = ""
  var latest: Attempt? = none

  live mood: Mood = match @latest?.is_done {
    none => :waiting
    some(true) => :pleased
    some(false) => :furious
  }

  fn answer(scraps: [Scrap]) {
    for scrap in scraps {
      if @drill.answer(scrap, game.notebook) is some(attempt) { @latest = attempt }
    }
  }

  // This goes by the text and not the keys, which a phone's keyboard may not report.
  fn write(text: Str) {
    finished = finished_scraps_in(text)
    answer(finished)
    @pad = if finished.is_empty() { text } else { scraps_in(text).get(finished.size) else "" }
  }

  fn submit() {
    answer(scraps_in(@pad))
    @pad = ""
  }

  <Stage mood={@mood} activity={:sitting} calendar="Evening" is_night>
    <p class="call" role="status">
      if @drill.line.first() is some(call) {
        if call.is_again { "Again: " }
        <b>{call.word}</b>
      } else {
        "You got {@drill.first_time} of {@drill.done} first time."
      }
    </p>
  </Stage>

  // The box goes after the last word. This then takes the focus, so that a key presses no button.
  <section class="sheet drill" aria-label="The drill" tabindex="-1" on.keydown.escape={on.stop()}>
    if @drill.line.first() is some(call) {
      <form on.submit={submit()}>
        <label>
          // A short window may have scrolled his bubble out of sight.
          <span>"Your scrap for "<b>{call.word}</b></span>
          <input
            class="handwriting"
            value={@pad}
            autofocus
            autocomplete="off"
            autocapitalize="off"
            autocorrect="off"
            spellcheck="false"
            on.input={write(value)}
          />
          <small>"Then press space or Enter."</small>
        </label>
      </form>
    }
    <div class="outcome" role="status">
      if @latest is some(attempt) { <Outcome attempt={attempt}/> }
    </div>
    <footer>
      <p class="count">"{@drill.done} of {@drill.done + @drill.line.size} done"</p>
      <button aria-keyshortcuts="Escape" on.click={on.stop()}>
        if @drill.line.is_empty() { "Back to your slips" } else { "Stop the drill" }
      </button>
    </footer>
  </section>
}

view Outcome(attempt: Attempt) {
  <p>
    "You wrote "<span class="handwriting">{attempt.scrap}</span>
    ", and she types "<span class="typewritten">{attempt.typed}</span>"."
  </p>
  if attempt.is_done {
    <p class="done">"“{attempt.word}” is done."</p>
  } else if shortest_scrap(attempt.word, game.notebook) is some(best) {
    <p class="again">
      if attempt.typed == attempt.word { "Right, but too long. " }
      "The shortest for “{attempt.word}” is "<span class="suggestion handwriting">{best}</span>"."
      if easy_hint(attempt.word, game.notebook) is some(hint) {
        " The easy one is "<span class="easy handwriting">{hint}</span>"."
      }
    </p>
  } else {
    <p class="again">"No scrap works for “{attempt.word}” now."</p>
  }
}
