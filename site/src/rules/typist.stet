// The typist. Nothing here is given the dictation, or can reach a clock or a random number, so the
// same scrap and the same notebook always make the same word.
import ./notebook { Notebook }
import ./scrap { could_mean }
import ./vocabulary { guess, vocabulary }

// Returns none for a scrap that she can make nothing of.
pub fn expand(scrap: Str, notebook: Notebook) -> Text? uses nothing {
  // A private abbreviation takes priority over a guess.
  claim every lesson in notebook.lessons {
    if lesson.scrap == scrap { result == lesson.word }
  }

  claim if notebook.lessons.all(lesson => lesson.scrap != scrap) {
    result == guess(scrap, vocabulary)
  }

  if notebook.meaning(scrap) is some(word) { return word }
  guess(scrap, vocabulary)
}

// What goes on the page. She copies out a scrap that she can't expand, letter for letter.
pub fn type_up(scrap: Str, notebook: Notebook) -> Text uses nothing {
  claim if expand(scrap, notebook) is some(word) { result == word } else { result == scrap }

  // She never invents a word: it's one that she was taught, or one that has the player's letters.
  claim notebook.lessons.any(lesson => lesson.scrap == scrap and lesson.word == result)
    or could_mean(scrap, result)
    or result == scrap

  expand(scrap, notebook) else Text(scrap)
}
