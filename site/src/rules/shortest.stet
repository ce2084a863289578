// Finds the shortest scrap that the typist would expand to a word.
import ./notebook { Notebook }
import ./scrap { Word, appear_in_order, could_mean, first_letter_can_go, is_spelling }
import ./typist { expand }

// Returns none if nothing works, as for "a" once she's been taught that it means something else.
pub fn shortest_scrap(word: Word, notebook: Notebook) -> Text? {
  // A suggestion can be written on the pad, and really expands to the word.
  claim if result is some(best) { is_spelling(best) and expand(best, notebook) == word }

  // If any scrap at all works, there's a suggestion, and it's no longer than that scrap.
  claim every other: Text {
    if expand(other, notebook) == word { result is some(best) and best.size <= other.size }
  }

  taught = shortest_taught(word, notebook)
  cut = shortest_cut(word, notebook) else return taught
  if taught is some(scrap) and scrap.size <= cut.size { scrap } else { cut }
}

fn shortest_taught(word: Word, notebook: Notebook) -> Text? {
  lessons = notebook.lessons.filter(lesson => lesson.word == word)
  lesson = try lessons.min_by(lesson => lesson.scrap.size)
  lesson.scrap
}

// The shortest scrap that works among those made by leaving out letters.
fn shortest_cut(word: Word, notebook: Notebook) -> Text? {
  claim if result is some(best) { is_spelling(best) and expand(best, notebook) == word }
  claim every other: Text {
    if could_mean(other, word) and expand(other, notebook) == word {
      result is some(best) and best.size <= other.size
    }
  }

  prove every other: Text {
    if could_mean(other, word) { appear_in_order(other.bytes[1..], word.bytes[1..]) }
  } by {
    if other.size > 0 { first_letter_can_go(other, word.bytes[1..]) }
  }

  for extra in 0..word.size {
    invariant every other: Text {
      if could_mean(other, word) and other.size <= extra { expand(other, notebook) != word }
    }

    if complete(word[..1], word[1..], extra, word, notebook) is some(scrap) { return scrap }
  }

  none
}

// Tries each way to add `count` of the letters in `rest` to `start`. It tries early letters first,
// since "cus" is easier to remember than "ctr".
fn complete(start: Str, rest: Str, count: Size, word: Word, notebook: Notebook) -> Text? {
  proved require is_spelling(start) and (rest.is_empty() or is_spelling(rest))
  claim if result is some(found) {
    is_spelling(found) and found.size == start.size + count and expand(found, notebook) == word
  }

  claim if result is none {
    every other: Text {
      if is_completion(other, start, rest, count) { expand(other, notebook) != word }
    }
  }

  if count == 0 {
    return if expand(start, notebook) == word { start } else { none }
  }

  if rest.size < count { return none }
  with_next = complete(start + rest[..1], rest[1..], count - 1, word, notebook)
  if with_next is some(scrap) { return scrap }
  complete(start, rest[1..], count, word, notebook)
}

spec fn is_completion(scrap: [u8], start: [u8], rest: [u8], count: Int) -> Bool {
  scrap.size == start.size + count
    and start.is_prefix_of(scrap)
    and appear_in_order(scrap[start.size..], rest)
}
