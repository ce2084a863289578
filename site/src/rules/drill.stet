// Practice on the words of the slips, with no clock and nothing at stake.
import ./easy { easy_scrap }
import ./notebook { Notebook }
import ./scrap { Scrap, Word }
import ./shortest { shortest_scrap }
import ./slips { Slip }
import ./typist { expand, type_up }

const max_words = 10

// The different words of the slips, in their order, without any that no scrap can give.
pub fn words_to_drill(slips: [Slip], notebook: Notebook) -> List<Word> {
  claim result.size <= 10
  claim every word: Word { result.count(other => other == word) <= 1 }
  claim every word in result {
    slips.any(slip => slip.jotting.word == word) and shortest_scrap(word, notebook) is not none
  }

  claim result.size == 10 or every slip in slips {
    result.has(slip.jotting.word) or shortest_scrap(slip.jotting.word, notebook) is none
  }

  var words = List<Word>()
  for slip in slips {
    if words.size == max_words { break }
    word = slip.jotting.word
    if not words.has(word) and shortest_scrap(word, notebook) is not none { words.push(word) }
  }

  words
}

fn is_good_enough(scrap: Scrap, word: Word, notebook: Notebook) -> Bool {
  spec is_least = every other: Text {
    if expand(other, notebook) == word { other.size >= scrap.size }
  }

  claim result == (type_up(scrap, notebook) == word and (scrap.size < word.size or is_least))

  // The scrap that's shown after a miss always finishes its word, so no word comes round forever.
  claim if shortest_scrap(word, notebook) == scrap { result }

  if type_up(scrap, notebook) != word { return false }
  best = shortest_scrap(word, notebook) else return true
  scrap.size < word.size or scrap.size <= best.size
}

// The easy scrap to show after the shortest, when a word isn't done.
pub fn easy_hint(word: Word, notebook: Notebook) -> Text? {
  spec usual = easy_scrap(word, notebook)
  claim if usual == word or usual == shortest_scrap(word, notebook) {
    result is none
  } else {
    result == usual
  }

  // A player who takes the hint is never told that it's wrong or too long.
  claim every scrap: Scrap {
    if result == scrap { is_good_enough(scrap, word, notebook) }
  }

  hint = try easy_scrap(word, notebook)
  if hint == word or shortest_scrap(word, notebook) == hint { none } else { hint }
}

pub data Call { word: Word, is_again: Bool }
pub data Attempt { word: Word, scrap: Scrap, typed: Text, is_done: Bool }

// He calls out the first word in `line`.
pub type Drill {
  pub readonly line: List<Call>,
  pub readonly done: Int = 0,
  pub readonly first_time: Int = 0,
}
  claim 0 <= @first_time <= @done

pub fn Drill.new(words: [Word]) -> Drill {
  Drill { line: words.map(word => Call { word, is_again: false }) }
}

// Returns none if the drill is over.
pub fn Drill.answer(edit self, scrap: Scrap, notebook: Notebook) -> Attempt? {
  claim (result is none) == (old @line.is_empty())
  claim if result is some(attempt) {
    call = (old @line)[0]
    rest = (old @line)[1..]
    attempt.word == call.word
      and attempt.typed == type_up(scrap, notebook)
      and attempt.is_done == is_good_enough(scrap, call.word, notebook)
      and @done == old @done + (if attempt.is_done { 1 } else { 0 })
      and @first_time
        == old @first_time + (if attempt.is_done and not call.is_again { 1 } else { 0 })
      and if attempt.is_done or shortest_scrap(call.word, notebook) is none {
        @line == rest
      } else {
        @line == rest + [Call { word: call.word, is_again: true }]
      }
  }

  if @line.is_empty() { return none }
  Call { word, is_again } = @line.remove(0)
  is_done = is_good_enough(scrap, word, notebook)
  if is_done {
    @done += 1
    if not is_again { @first_time += 1 }
  } else if shortest_scrap(word, notebook) is not none {
    // A lesson in another tab may have used up the word's only scrap, and then it's left out.
    @line.push(Call { word, is_again: true })
  }

  Attempt { word, scrap, typed: type_up(scrap, notebook), is_done }
}
