// The scraps that are suggested for a word that was misread in a letter.
import ../game
import ../rules/easy { easy_scrap }
import ../rules/scrap { Word }
import ../rules/shortest { shortest_scrap }

pub view Suggestion(word: Word, was: Text?) {
  <UpToDate was={was} now={shortest_scrap(word, game.notebook)} if_none="no scrap works"/>
}

pub view EasySuggestion(word: Word, was: Text?) {
  <UpToDate was={was} now={easy_scrap(word, game.notebook)} if_none="no easy scrap"/>
}

// `was` is the one that would have worked in the letter. A lesson that's given or forgotten since
// can spoil it, or improve on it.
view UpToDate(was: Text?, now: Text?, if_none: Str) {
  if now != was {
    <del>{was else "none"}</del>
    <small>" now "</small>
  }
  {now else if_none}
}
