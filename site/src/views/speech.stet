// What's in his bubble during a dictation.
import ../rules/letter { Token }
import ./dictation_clock { dictation_clock }

// The player has got past the first `covered` of the words that he has said.
pub view Speech(said: [Token], covered: Int, clock: dictation_clock, is_paused: Bool) {
  <div class="speech">
    if is_paused {
      <p class="aside">"Well? I haven't got all day."</p>
    } else if said.is_empty() {
      <p class="aside">"Ahem. Take a letter!"</p>
    } else {
      // A word that's gone keeps its space, so the others never jump sideways while they're read.
      <p>
        for at, token in said key at {
          <span
            class="word"
            class.taken={at < covered}
            class.next={at == max(covered, clock.gone)}
            class.fading={at < clock.fading}
            class.gone={at < clock.gone}
          >
            {token.text()}
          </span>
          " "
        }
      </p>
    }
  </div>
}
