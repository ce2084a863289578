// Compares what the typist typed with what the boss said.
import ./letter { Token }
import ./notebook { Notebook }
import ./pairing { Pair, likeness, pair_up }
import ./scrap { Scrap }
import ./shortest { shortest_scrap }
import ./typist { expand, type_up }

pub data Misreading { token: Token, scrap: Scrap, typed: Text, shortest: Text? }

// One place on the finished page.
pub type Entry =
  | right(token: Token, scrap: Scrap)
  | misread(Misreading)
  | missed(token: Token)
  | stray(scrap: Scrap, typed: Text)

pub fn Entry.token(self) -> Token? {
  match self {
    :right(token, _) | :missed(token) => token
    :misread(misreading) => misreading.token
    :stray(_, _) => none
  }
}

pub fn Entry.scrap(self) -> Scrap? {
  match self {
    :right(_, scrap) | :stray(scrap, _) => scrap
    :misread(misreading) => misreading.scrap
    :missed(_) => none
  }
}

// The word that's on the page here.
pub fn Entry.typed(self) -> Text? {
  match self {
    :right(token, _) => token.word
    :misread(misreading) => misreading.typed
    :stray(_, typed) => typed
    :missed(_) => none
  }
}

pub fn mark(tokens: [Token], scraps: [Scrap], notebook: Notebook) -> List<Entry> {
  // Every dictated word and every scrap has its place, in order.
  claim result.filter_map(entry => entry.token()) == tokens
  claim result.filter_map(entry => entry.scrap()) == scraps
  claim every entry in result { is_honest(entry, notebook) }

  // The extra point gives the player the benefit of the doubt when a scrap could be for two words.
  typed = scraps.map(scrap => type_up(scrap, notebook))
  scores = tokens.map(token => List.filled_by(scraps.size, s => {
    likeness(token.word, scraps[s], notebook) + if typed[s] == token.word { 1 } else { 0 }
  }))

  pairs = pair_up(tokens, scraps, scores)
  var entries = List<Entry>()
  for at, pair in pairs {
    invariant entries.filter_map(it => it.token()) == pairs[..at].filter_map(it => it.token())

    entries.push(judge(pair, notebook))
  }

  entries
}

fn judge(pair: Pair, notebook: Notebook) -> Entry {
  claim result.token() == pair.token() and result.scrap() == pair.scrap()
  claim is_honest(result, notebook)

  match pair {
    :word_only(token) => :missed(token)
    :scrap_only(scrap) => :stray(scrap, type_up(scrap, notebook))
    :both(token, scrap) => {
      typed = type_up(scrap, notebook)
      if typed == token.word { return :right(token, scrap) }
      :misread(Misreading { token, scrap, typed, shortest: shortest_scrap(token.word, notebook) })
    }
  }
}

// The word on the page comes from the scrap and the notebook alone, whatever was dictated. It's
// only called a misreading if it's wrong, and then it has the right suggestion beside it.
spec fn is_honest(entry: Entry, notebook: Notebook) -> Bool {
  if entry.scrap() is some(scrap) and entry.typed() != type_up(scrap, notebook) { return false }
  :misread(misreading) = entry else return true
  word = misreading.token.word
  misreading.typed != word
    and misreading.shortest == shortest_scrap(word, notebook)
    and if misreading.shortest is some(best) { expand(best, notebook) == word } else { true }
}
