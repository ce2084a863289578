// Tells the player what was saved and couldn't be read.
import ../game
import ../losses
import ../rules/save { Part }

table notice_of(part: Part) -> Str {
  :week       => "Your saved week couldn't be read, so it was set aside."
  :notebook   => "Miss Pym's notebook couldn't be read, so it was set aside."
  :best_weeks => "Your best weeks couldn't be read, so they were set aside."
  :ledger     => "Your night school ledger couldn't be read, so it was set aside."
}

pub view SetAside() {
  // During a dictation, it would push the pad down the page.
  if not losses.notices.is_empty() and game.screen is not :dictation(_) {
    <div class="sheet set-aside" role="alert">
      <div class="lines">
        for notice in losses.notices { <p>{notice_of(notice.part)}</p> }
      </div>
      <button class="small" on.click={losses.dismiss()}>"Dismiss"</button>
    </div>
  }
}
