// The boss talks, and the player writes.
import router
import ../game { Assignment }
import ../rules/capacity { fit_edit }
import ../rules/pairing { is_all_written, words_covered }
import ../rules/scrap { finished_scraps_in, scraps_in }
import ../scene/boss { Mood }
import ../scene/stage { Stage }
import ../sound
import ./dictation_clock { dictation_clock }
import ./pad { Pad }
import ./pad_footer { PadFooter }
import ./speech { Speech }

const pad_capacity = 1000

pub view Dictation(assignment: Assignment) {
  var pad = ""
  var is_paused = false

  live clock = dictation_clock(assignment, @is_paused, on.time_up: game.hand_in(@pad))
  live said = assignment.tokens[..@clock.spoken]
  live covered = words_covered(@said, finished_scraps_in(@pad), assignment.notebook)
  live mood: Mood = if @clock.has_finished {
    :waiting
  } else if @is_paused {
    :interrupted
  } else {
    :dictating
  }

  // The pad isn't saved until it's handed in.
  task guard_pad {
    run while not @pad.is_blank()

    await router.ask_before_leaving("Leave this letter unfinished?")
  }

  task speak {
    restart on @clock.spoken

    if @said.last() is some(token) { sound.mumble(token.word) }
  }

  // Someone who's behind may press Enter for a new paragraph, so it only ends a finished letter.
  fn hand_in_if_finished(enter: KeyEvent) {
    if @clock.spoken < assignment.tokens.size { return }
    if not is_all_written(assignment.tokens, scraps_in(@pad), assignment.notebook) { return }
    enter.prevent_default()
    game.hand_in(@pad)
  }

  <Stage mood={@mood} activity={:reading} calendar={assignment.day.title}>
    <Speech said={@said} covered={@covered} clock={@clock} is_paused={@is_paused}/>
  </Stage>
  <section class="sheet pad">
    <Pad
      text={@pad}
      is_paused={@is_paused}
      on.write={@pad = fit_edit(@pad, value, pad_capacity)}
      on.pause={@is_paused = true}
      on.carry_on={@is_paused = false}
      on.enter={hand_in_if_finished(value)}
    />
    <PadFooter
      words={assignment.tokens.size}
      covered={@covered}
      clock={@clock}
      is_paused={@is_paused}
      on.pause={@is_paused = true}
      on.hand_in={game.hand_in(@pad)}
    />
  </section>
}
