// The boss talks, and the player writes.
import icons { Icon }
import router
import ../game { Assignment }
import ../rules/letter { Token }
import ../rules/pairing { is_all_written, words_covered }
import ../rules/room { fit_edit }
import ../rules/scrap { finished_scraps_in, scraps_in }
import ../rules/timetable { Timetable }
import ../scene/boss { Mood }
import ../scene/stage { Stage }
import ../sound

// A longer gap between frames means that the page was asleep, which shouldn't cost any words.
const longest_frame_ms = 250.0

const pad_room = 1000

const double_click_time = 500ms

pub view Dictation(assignment: Assignment) {
  var elapsed_ms = 0.0
  var pad = ""
  var is_paused = false
  var shield: (F64, F64)? = none

  live timetable = Timetable(assignment.tokens, assignment.speed)
  live now = @elapsed_ms.to_int() else panic("the clock isn't a number")
  live spoken = @timetable.spoken(@now)
  live has_finished = @timetable.has_finished_speaking(@now)
  live covered =
    words_covered(assignment.tokens[..@spoken], finished_scraps_in(@pad), assignment.notebook)
  live mood: Mood = if @has_finished {
    :waiting
  } else if @is_paused {
    :interrupted
  } else {
    :dictating
  }

  task keep_time {
    run while not @is_paused

    var last_frame = await Window.next_frame()
    while @timetable.time_left(@now) > 0 {
      frame = await Window.next_frame()
      @elapsed_ms += min(frame - last_frame, longest_frame_ms)
      last_frame = frame
    }

    game.hand_in(@pad)
  }

  // The pad isn't saved until it's handed in.
  task guard_pad {
    run while not @pad.is_blank()

    await router.ask_before_leaving("Leave this letter unfinished?")
  }

  task speak {
    restart on @spoken

    if @spoken > 0 { sound.mumble(assignment.tokens[@spoken - 1].word) }
  }

  fn carry_on(event: PointerEvent) {
    @is_paused = false

    // The focus alone might show only a sliver of the pad.
    Window.scroll_into_view("pad")
    if event.click_count > 0 { raise_shield(event.client_x, event.client_y) }
  }

  // The rest of a double click would fall on the pad, or on whatever has scrolled to that point.
  action raise_shield(x: F64, y: F64) {
    restart if running

    @shield = (x, y)
    await sleep(double_click_time)
    @shield = none
  }

  // Someone who's behind may press Enter for a new paragraph, so it only ends a finished letter.
  fn press_enter(event: KeyEvent) {
    // The key may still be down from "Carry on".
    if event.repeat {
      event.prevent_default()
      return
    }

    if @spoken < assignment.tokens.size { return }
    if not is_all_written(assignment.tokens, scraps_in(@pad), assignment.notebook) { return }
    event.prevent_default()
    game.hand_in(@pad)
  }

  <Stage mood={@mood} activity={:reading} calendar={assignment.day.title}>
    <div class="speech">
      if @is_paused {
        <p class="aside">"Well? I haven't got all day."</p>
      } else if @spoken == 0 {
        <p class="aside">"Ahem. Take a letter!"</p>
      } else {
        <Speech
          tokens={assignment.tokens[..@spoken]}
          covered={@covered}
          fading={@timetable.fading(@now)}
          gone={@timetable.gone(@now)}
        />
      }
    </div>
  </Stage>
  <section class="sheet pad">
    <div class="page">
      // Leaving the pad pauses, so that no keys are lost to another window or a stray click.
      <textarea
        id="pad"
        class="handwriting"
        aria-label="Your pad"
        value={@pad}
        autofocus={not @is_paused}
        disabled={@is_paused}
        placeholder="Scribble here…"
        autocomplete="off"
        autocapitalize="off"
        autocorrect="off"
        spellcheck="false"
        on.input={@pad = fit_edit(@pad, value, pad_room)}
        on.blur={@is_paused = true}
        on.keydown.escape={@is_paused = true}
        on.keydown.enter={press_enter(event)}
      ></textarea>
      if @is_paused {
        <button class="primary resume" autofocus on.click={carry_on(event)}>
          <Icon name={icons.play}/>"Carry on"
        </button>
      } else if @shield is some((x, y)) {
        <div
          class="shield"
          style.left="{x}px"
          style.top="{y}px"
          on.mousedown={event.prevent_default()}
        ></div>
      }
    </div>
    <footer>
      <progress aria-label="Words dictated" max={assignment.tokens.size} value={@spoken}></progress>
      if @has_finished {
        <button class="primary" on.click={game.hand_in(@pad)}>"Hand it in"</button>
        <p class="last-call" role="timer">"{@timetable.time_left(@now).ceil_div(1000)} s left"</p>
      } else {
        <p class="lag">{describe_lag(@spoken - @covered)}</p>
      }
      // This comes last, so that it stays where it is when he finishes.
      <button disabled={@is_paused} aria-keyshortcuts="Escape" on.click={@is_paused = true}>
        <Icon name={icons.pause}/>"Pause"
      </button>
    </footer>
  </section>
}

fn describe_lag(words: Int) -> Text {
  if words <= 2 { "Keeping up" } else { "{words} words behind" }
}

// A word that's gone keeps its space, so that the others never jump sideways while they're read.
view Speech(tokens: [Token], covered: Int, fading: Int, gone: Int) {
  <p>
    for at, token in tokens key at {
      <span
        class="word"
        class.taken={at < covered}
        class.next={at == max(covered, gone)}
        class.fading={at < fading}
        class.gone={at < gone}
      >
        {token.text()}
      </span>
      " "
    }
  </p>
}
