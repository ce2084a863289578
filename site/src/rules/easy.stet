// Finds where a word can be cut off, which is easier to remember than its shortest scrap.
import ./notebook { Notebook }
import ./scrap { Word, appear_in_order, could_mean, is_spelling }
import ./typist { expand }
import ./vocabulary { guess, vocabulary }

// Returns none if even the whole word would be misread, as "our" is once it's taught as "hour".
pub fn easy_scrap(word: Word, notebook: Notebook) -> Text? {
  // It's the start of the word or all of it, can be written on the pad, and really works.
  claim if result is some(easy) {
    word.starts_with(easy) and is_spelling(easy) and expand(easy, notebook) == word
  }

  // It's cut at the first stopping point that works, and is missing only if none does.
  claim if result is some(easy) { is_stopping_point(easy, word, vocabulary) }
  claim every point in 1..=word.size {
    if is_stopping_point(word[..point], word, vocabulary)
        and expand(word[..point], notebook) == word {
      result is some(easy) and easy.size <= point
    }
  }

  for size in 1..=word.size {
    start = word[..size]
    proof start_appears(start, word)
    if can_stop(start, word, vocabulary) and expand(start, notebook) == word { return start }
  }

  none
}

fn can_stop(start: Str, word: Word, words: [Text]) -> Bool {
  claim if could_mean(start, word) { result == is_stopping_point(start, word, words) }

  start == word or (guess(start, words) else word) == word
}

// Whether `start` is the whole word, or else fits none of the words that come before it.
spec fn is_stopping_point(start: Str, word: Word, words: [Text]) -> Bool {
  start == word or every rank, other in words {
    if could_mean(start, other) { words[..rank + 1].has(word) }
  }
}

proof fn start_appears(start: [u8], word: [u8]) {
  require start.is_prefix_of(word)
  claim appear_in_order(start, word)

  if start.size > 0 { start_appears(start[1..], word[1..]) }
}
