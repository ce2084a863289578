// What the player wrote for each word of the last few letters, which night school goes by.
import json { Json }
import ./pairing { Pair }
import ./scrap { Scrap, Word }

const max_letters = 10

// A scrap, and the word that it was paired with when its letter was marked.
pub data Jotting { word: Word, scrap: Scrap }
pub Jotting is Json

// The oldest letter comes first. A blank one takes up a place like any other.
pub type Ledger { pub readonly letters: List<List<Jotting>> }
  claim @letters.size <= max_letters

pub Ledger is Json

pub fn Ledger.new() -> Ledger { Ledger { letters: [] } }

pub fn Ledger.jottings(self) -> List<Jotting> { @letters.flatten() }

pub fn Ledger.enter(edit self, pairs: [Pair]) {
  claim is_entered(old self, pairs, self)

  if @letters.size == max_letters { _ = @letters.remove(0) }
  @letters.push(pairs.filter_map(jotting_in))
}

// The letter is added once, after the nine before it.
pub spec fn is_entered(before: Ledger, pairs: [Pair], after: Ledger) -> Bool {
  after.letters.size == min(before.letters.size + 1, 10)
    and after.letters[..after.letters.size - 1] == before.letters.last_items(9)
    and after.letters[after.letters.size - 1] == pairs.filter_map(jotting_in)
}

// A missed word or an extra scrap has none.
fn jotting_in(pair: Pair) -> Jotting? {
  claim (result is none) == (pair.token() is none or pair.scrap() is none)
  claim if result is some(jotting) {
    pair.token()?.word == jotting.word and pair.scrap() == jotting.scrap
  }

  :both(token, scrap) = pair else return none
  Jotting { word: token.word, scrap }
}

pub fn Ledger.drop(edit self, words: [Text]) {
  claim is_dropped(old self, words, self)

  @letters = @letters.map(letter => letter.filter(jotting => not words.has(jotting.word)))
}

// Each letter keeps its place, and all of its other words.
pub spec fn is_dropped(before: Ledger, words: [Text], after: Ledger) -> Bool {
  after.letters.size == before.letters.size and every at, letter in before.letters {
    after.letters[at] == letter.filter(jotting => not words.has(jotting.word))
  }
}
