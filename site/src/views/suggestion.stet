// The scraps that are suggested for a misread word, by the notebook as it is now.
import ../game
import ../rules/easy { easy_scrap }
import ../rules/scrap { Word }
import ../rules/shortest { shortest_scrap }

// What would have worked when the letter was typed. A lesson that's given or forgotten since can
// spoil that, or improve on it. A slip isn't from any one letter, so it has nothing to compare.
pub type Earlier = in_letter(scrap: Text?) | no_letter

pub view ShortestSuggestion(word: Word, earlier: Earlier) {
  <UpToDate earlier={earlier} now={shortest_scrap(word, game.notebook)} if_none="no scrap works"/>
}

pub view EasySuggestion(word: Word, earlier: Earlier) {
  <UpToDate earlier={earlier} now={easy_scrap(word, game.notebook)} if_none="no easy scrap"/>
}

view UpToDate(earlier: Earlier, now: Text?, if_none: Str) {
  if earlier is :in_letter(was) and was != now {
    <del>{was else "none"}</del>
    <small>" now "</small>
  }
  {now else if_none}
}
