// A place to try scraps on the typist, with nothing at stake.
import ../game
import ../rules/capacity { fit_edit }
import ../rules/scrap { scraps_in }
import ../rules/typist { type_up }
import ../rules/vocabulary { candidates, vocabulary }

const most_candidates = 6
const trial_capacity = 60

pub view Trial(example: Str = "") {
  var pad = Text(example)
  live scraps = scraps_in(@pad)

  <section class="sheet">
    <h2>"Try it on Miss Pym"</h2>
    <label>
      "You write"
      <input
        class="handwriting"
        value={@pad}
        placeholder="any scrap"
        autocomplete="off"
        autocapitalize="off"
        spellcheck="false"
        on.input={@pad = fit_edit(@pad, value, trial_capacity)}
      />
    </label>
    <div>
      <p class="caption">"She types"</p>
      <output>{@scraps.map(scrap => type_up(scrap, game.notebook)).join(" ")}</output>
    </div>
    <p class="reason">{reason(@scraps.last() else "")}</p>
  </section>
}

fn reason(scrap: Str) -> Text {
  if scrap.is_empty() {
    return "She knows {vocabulary.size.with_commas()} words, and thinks that the business ones are rare."
  }

  if game.notebook.meaning(scrap) is not none { return "“{scrap}” is in her notebook." }
  words = candidates(scrap, vocabulary)
  match words.size {
    0 => "She knows no word like “{scrap}”, so she copies it out."
    1 => "Only one word that she knows fits “{scrap}”."
    else => {
      listed = words.first_items(most_candidates).join(", ")
      "“{scrap}” fits {words.size} words. Commonest first: {listed}"
        + if words.size > most_candidates { "…" } else { "." }
    }
  }
}
