// The shortest scrap for a word, wherever one is suggested.
import ../game
import ../rules/scrap { Word }
import ../rules/shortest { shortest_scrap }

// `was` is the one that would have worked in the letter. A lesson that's given or forgotten since
// can spoil it, or improve on it.
pub view Suggestion(word: Word, was: Text?) {
  live now = shortest_scrap(word, game.notebook)

  if @now != was {
    <del>{was else "none"}</del>
    <small>" now "</small>
  }
  {@now else "no scrap works"}
}
