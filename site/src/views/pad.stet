// The page that the player writes on, which is locked during a pause.
import ../rules/capacity { fit_edit }
import ./carry_on { CarryOn }

const pad_capacity = 1000

pub view Pad(edit text: Text, edit is_paused: Bool, on.enter: KeyEvent) {
  fn carry_on() {
    @is_paused = false

    // The focus alone might show only a sliver of the pad.
    Window.scroll_into_view("pad")
  }

  // An Enter that's held down counts once, since it may still be down from "Carry on".
  fn press_enter(event: KeyEvent) {
    if event.repeat { event.prevent_default() } else { on.enter(event) }
  }

  <div class="page">
    // Leaving the pad pauses, so that no keys are lost to another window or a careless click.
    <textarea
      id="pad"
      class="handwriting"
      aria-label="Your pad"
      value={@text}
      autofocus={not @is_paused}
      disabled={@is_paused}
      placeholder="Scribble here…"
      autocomplete="off"
      autocapitalize="off"
      autocorrect="off"
      spellcheck="false"
      on.input={@text = fit_edit(@text, value, pad_capacity)}
      on.blur={@is_paused = true}
      on.keydown.escape={@is_paused = true}
      on.keydown.enter={press_enter(event)}
    ></textarea>
    <CarryOn is_paused={@is_paused} on.carry_on={carry_on()}/>
  </div>
}
