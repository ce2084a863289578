// The page that the player writes on, which is locked during a pause.
import ./carry_on { CarryOn }

pub view Pad(
  text: Str,
  is_paused: Bool,
  on.write: Text,
  on.pause,
  on.carry_on,
  on.enter: KeyEvent,
) {
  fn carry_on() {
    on.carry_on()

    // The focus alone might show only a sliver of the pad.
    Window.scroll_into_view("pad")
  }

  // An Enter that's held down counts once, since it may still be down from "Carry on".
  fn press_enter(event: KeyEvent) {
    if event.repeat { event.prevent_default() } else { on.enter(event) }
  }

  <div class="page">
    // Leaving the pad pauses, so that no keys are lost to another window or a careless click.
    <textarea
      id="pad"
      class="handwriting"
      aria-label="Your pad"
      value={text}
      autofocus={not is_paused}
      disabled={is_paused}
      placeholder="Scribble here…"
      autocomplete="off"
      autocapitalize="off"
      autocorrect="off"
      spellcheck="false"
      on.input={on.write(value)}
      on.blur={on.pause()}
      on.keydown.escape={on.pause()}
      on.keydown.enter={press_enter(event)}
    ></textarea>
    <CarryOn is_paused={is_paused} on.carry_on={carry_on()}/>
  </div>
}
