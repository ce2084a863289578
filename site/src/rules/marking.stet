// Compares what the typist typed with what the boss said.
import ./letter { Token }
import ./notebook { Notebook }
import ./pairing { Pair, is_grid, is_pairing, likeness, pair_up, scraps_used, total, words_used }
import ./scrap { Scrap, appear_in_order, could_mean }
import ./shortest { shortest_scrap }
import ./typist { expand, type_up }

part proofs/marking

pub data Misreading { token: Token, scrap: Scrap, typed: Text, shortest: Text? }

// One place on the finished page.
pub type Entry =
  | right(token: Token, scrap: Scrap)
  | misread(Misreading)
  | missed(token: Token)
  | extra(scrap: Scrap, typed: Text)

pub fn Entry.token(self) -> Token? {
  match self {
    :right(token, _) | :missed(token) => token
    :misread(misreading) => misreading.token
    :extra(_, _) => none
  }
}

pub fn Entry.scrap(self) -> Scrap? {
  match self {
    :right(_, scrap) | :extra(scrap, _) => scrap
    :misread(misreading) => misreading.scrap
    :missed(_) => none
  }
}

// The word that's on the page here.
pub fn Entry.typed(self) -> Text? {
  match self {
    :right(token, _) => token.word
    :misread(misreading) => misreading.typed
    :extra(_, typed) => typed
    :missed(_) => none
  }
}

pub fn mark(tokens: [Token], scraps: [Scrap], notebook: Notebook) -> List<Entry> {
  // Every dictated word and every scrap has its place, in order.
  claim result.filter_map(entry => entry.token()) == tokens
  claim result.filter_map(entry => entry.scrap()) == scraps
  claim every entry in result { is_honest(entry, notebook) }

  // The ledger has each scrap with the word that it has here.
  claim pairs_for(tokens, scraps, notebook).size == result.size
  claim every at, pair in pairs_for(tokens, scraps, notebook) {
    result[at].token() == pair.token() and result[at].scrap() == pair.scrap()
  }

  // No other way to pair the scraps with the words is a closer match.
  claim every other: List<Pair> {
    if is_pairing(other, tokens, scraps) {
      points_for(other, notebook) <= points_on_page(result, notebook)
    }
  }

  // A misreading is never passed off as a missed word with an extra scrap beside it.
  claim every at in 1..result.size {
    (result[at - 1], result[at]) is not (:missed(_), :extra(_, _)) | (:extra(_, _), :missed(_))
  }

  // If she typed only his words, in his order, then whatever was skipped, no scrap is faulted.
  claim every other: List<Pair> {
    if is_pairing(other, tokens, scraps) and every pair in other { is_faultless(pair, notebook) } {
      every entry in result { entry is :right(_, _) | :missed(_) }
    }
  }

  scores = scores_for(tokens, scraps, notebook)
  pairs = pair_up(tokens, scraps, scores)
  prove every other: List<Pair> {
    if is_pairing(other, tokens, scraps) { total(other, scores) == points_for(other, notebook) }
  } by {
    total_is_closeness(other, tokens, scraps, notebook, scores)
  }

  var entries = List<Entry>()
  for at, pair in pairs {
    invariant entries.size == at and every i in 0..at {
      entries[i].token() == pairs[i].token() and entries[i].scrap() == pairs[i].scrap()
    }

    invariant points_on_page(entries, notebook) == points_for(pairs[..at], notebook)

    entries.push(judge(pair, notebook))
  }

  prove every other: List<Pair> {
    if is_pairing(other, tokens, scraps) and every pair in other { is_faultless(pair, notebook) } {
      points_for(other, notebook) == 9 * scraps.size
    }
  } by {
    faultless_has_full_points(other, notebook)
  }

  proof full_points_leave_no_fault(entries, notebook)

  entries
}

// The pairing that `mark` goes by, without its search for suggestions, which can be slow.
pub fn pairs_for(tokens: [Token], scraps: [Scrap], notebook: Notebook) -> List<Pair> {
  pair_up(tokens, scraps, scores_for(tokens, scraps, notebook))
}

// The extra point gives the player the benefit of the doubt when a scrap could be for two words.
fn scores_for(tokens: [Token], scraps: [Scrap], notebook: Notebook) -> List<List<Int>> {
  claim has_closenesses(result, tokens, scraps, notebook)

  typed = scraps.map(scrap => type_up(scrap, notebook))
  tokens.map(token => List.filled_by(scraps.size, s => score(token, scraps[s], typed[s], notebook)))
}

fn score(token: Token, scrap: Scrap, typed: Str, notebook: Notebook) -> Int {
  claim if type_up(scrap, notebook) returns hers and typed == hers {
    result == closeness(token, scrap, notebook)
  }

  proof word_fits_itself(token.word)
  likeness(token.word, scrap, notebook) + if typed == token.word { 1 } else { 0 }
}

fn judge(pair: Pair, notebook: Notebook) -> Entry {
  claim result.token() == pair.token() and result.scrap() == pair.scrap()
  claim is_honest(result, notebook)

  match pair {
    :word_only(token) => :missed(token)
    :scrap_only(scrap) => :extra(scrap, type_up(scrap, notebook))
    :both(token, scrap) => {
      typed = type_up(scrap, notebook)
      if typed == token.word { return :right(token, scrap) }
      :misread(Misreading { token, scrap, typed, shortest: shortest_scrap(token.word, notebook) })
    }
  }
}

// The word on the page comes from the scrap and the notebook alone, whatever was dictated. It's
// only called a misreading if it's wrong, and then it has the right suggestion beside it.
spec fn is_honest(entry: Entry, notebook: Notebook) -> Bool {
  if entry.scrap() is some(scrap) and entry.typed() != type_up(scrap, notebook) { return false }
  :misread(misreading) = entry else return true
  word = misreading.token.word
  misreading.typed != word
    and misreading.shortest == shortest_scrap(word, notebook)
    and if misreading.shortest is some(best) { expand(best, notebook) == word } else { true }
}

// How well a scrap matches the word that it's set against, as README.md gives it.
spec fn closeness(said: Token?, written: Scrap?, notebook: Notebook) -> Int {
  opaque

  claim 0 <= result <= 9

  (some(token), some(scrap)) = (said, written) else return 0
  if is_typed_as(scrap, token.word, notebook) { return 9 }
  if could_mean(scrap, token.word) { return 8 }
  if scrap[0] == token.word[0] { 4 } else { 2 }
}

spec fn points_for(pairs: [Pair], notebook: Notebook) -> Int {
  pairs.sum(pair => closeness(pair.token(), pair.scrap(), notebook))
}

spec fn points_on_page(entries: [Entry], notebook: Notebook) -> Int {
  entries.sum(entry => closeness(entry.token(), entry.scrap(), notebook))
}

spec fn is_faultless(pair: Pair, notebook: Notebook) -> Bool {
  scrap = pair.scrap() else return true
  pair.token() is some(token) and is_typed_as(scrap, token.word, notebook)
}

spec fn is_typed_as(scrap: Str, word: Str, notebook: Notebook) -> Bool {
  type_up(scrap, notebook) returns _ and type_up(scrap, notebook) == word
}
