// How the dictation is going, with the buttons that pause it and end it.
import icons { Icon }
import ./dictation_clock { dictation_clock }

// The player has got past the first `covered` of the letter's `words`.
pub view PadFooter(
  words: Int,
  covered: Int,
  clock: dictation_clock,
  is_paused: Bool,
  on.pause,
  on.hand_in,
) {
  <footer>
    <progress aria-label="Words dictated" max={words} value={clock.spoken}></progress>
    if clock.has_finished {
      <button class="primary" on.click={on.hand_in()}>"Hand it in"</button>
      <p class="last-call" role="timer">"{clock.seconds_left} s left"</p>
    } else {
      <p class="lag">{describe_lag(clock.spoken - covered)}</p>
    }
    // This comes last, so that it stays where it is when he finishes.
    <button disabled={is_paused} aria-keyshortcuts="Escape" on.click={on.pause()}>
      <Icon name={icons.pause}/>"Pause"
    </button>
  </footer>
}

fn describe_lag(words: Int) -> Text {
  if words <= 2 { "Keeping up" } else { "{words} words behind" }
}
