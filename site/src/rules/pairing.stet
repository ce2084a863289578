// Works out which scrap was meant for which word. The player writes freely, and may skip words or
// add some, so one slip mustn't put every later scrap against the wrong word.
import ./letter { Token }
import ./notebook { Notebook }
import ./scrap { Scrap, fits }

pub type Pair =
  | both(token: Token, scrap: Scrap)
  | word_only(token: Token)
  | scrap_only(scrap: Scrap)

pub fn Pair.token(self) -> Token? {
  match self {
    :both(token, _) | :word_only(token) => token
    :scrap_only(_) => none
  }
}

pub fn Pair.scrap(self) -> Scrap? {
  match self {
    :both(_, scrap) | :scrap_only(scrap) => scrap
    :word_only(_) => none
  }
}

// How much a scrap looks like an attempt at a word. It's never zero, so that a scrap that looks
// like nothing still stands for the word whose place it's in.
pub fn likeness(word: Str, scrap: Str, notebook: Notebook) -> Int {
  if fits(scrap, word) or notebook.meaning(scrap) == word { return 8 }
  if scrap.get(0) == word.get(0) { 4 } else { 2 }
}

// Pairs them so that `score`, of a token's position and a scrap's, adds up to as much as it can. In
// a tie, a scrap goes to the earlier word.
pub fn pair_up(tokens: [Token], scraps: [Scrap], score: fn(Int, Int) -> Int) -> List<Pair> {
  // No word and no scrap is lost, repeated or moved.
  claim result.filter_map(pair => pair.token()) == tokens
  claim result.filter_map(pair => pair.scrap()) == scraps

  best = best_totals(tokens.size, scraps.size, score)
  var pairs = List<Pair>(), t = 0, s = 0
  while t < tokens.size or s < scraps.size {
    invariant 0 <= t <= tokens.size and pairs.filter_map(pair => pair.token()) == tokens[..t]
    invariant 0 <= s <= scraps.size and pairs.filter_map(pair => pair.scrap()) == scraps[..s]

    if t < tokens.size and s < scraps.size and best[t][s] == score(t, s) + best[t + 1][s + 1] {
      pairs.push(:both(tokens[t], scraps[s]))
      t += 1
      s += 1
    } else if s < scraps.size and (t == tokens.size or best[t][s] == best[t][s + 1]) {
      pairs.push(:scrap_only(scraps[s]))
      s += 1
    } else {
      pairs.push(:word_only(tokens[t]))
      t += 1
    }
  }

  pairs
}

// Row t and column s have the best total for the tokens from t on and the scraps from s on.
fn best_totals(
  token_count: Size,
  scrap_count: Size,
  score: fn(Int, Int) -> Int,
) -> List<List<Int>> {
  var best = List.filled(token_count + 1, List.filled(scrap_count + 1, 0))
  for t in reverse 0..token_count {
    for s in reverse 0..scrap_count {
      best[t][s] = max(score(t, s) + best[t + 1][s + 1], max(best[t + 1][s], best[t][s + 1]))
    }
  }

  best
}

// How many words the player has got past, whether by writing them or by skipping them. It takes no
// account of what the typist will make of the scraps, so it gives nothing away.
pub fn words_covered(tokens: [Token], scraps: [Scrap], notebook: Notebook) -> Int {
  pairs = pair_up(tokens, scraps, (t, s) => likeness(tokens[t].word, scraps[s], notebook))
  last = pairs.find_last_where(pair => pair is :both(_, _)) else return 0
  pairs[..last + 1].count(pair => pair.token() is not none)
}
