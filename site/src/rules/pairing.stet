// Works out which scrap was meant for which word. The player writes freely, and may skip words or
// add some, so one slip mustn't put every later scrap against the wrong word.
import ./letter { Token }
import ./notebook { Notebook }
import ./scrap { Scrap, could_mean, fits }

part proofs/pairing

pub type Pair =
  | both(token: Token, scrap: Scrap)
  | word_only(token: Token)
  | scrap_only(scrap: Scrap)

pub fn Pair.token(self) -> Token? {
  match self {
    :both(token, _) | :word_only(token) => token
    :scrap_only(_) => none
  }
}

pub fn Pair.scrap(self) -> Scrap? {
  match self {
    :both(_, scrap) | :scrap_only(scrap) => scrap
    :word_only(_) => none
  }
}

// How much a scrap looks like an attempt at a word. It's never zero, so that a scrap that looks
// like nothing still stands for the word whose place it's in.
pub fn likeness(word: Str, scrap: Str, notebook: Notebook) -> Int {
  if stands_for(scrap, word, notebook) { return 8 }
  if scrap.get(0) == word.get(0) { 4 } else { 2 }
}

fn stands_for(scrap: Str, word: Str, notebook: Notebook) -> Bool {
  fits(scrap, word) or notebook.meaning(scrap) == word
}

// Pairs them so that their scores add up to as much as they can. `scores` has a row for each token
// and a column for each scrap. In a tie, a scrap goes to the earlier word.
pub fn pair_up(tokens: [Token], scraps: [Scrap], scores: [List<Int>]) -> List<Pair> {
  proved require is_grid(scores, tokens.size, scraps.size)
  claim is_pairing(result, tokens, scraps)
  claim every other: List<Pair> {
    if is_pairing(other, tokens, scraps) { total(other, scores) <= total(result, scores) }
  }

  // If every pair is worth something, a word and a scrap are never left apart, side by side.
  claim if scores.all(row => row.all(score => score > 0)) {
    every at in 1..result.size { not are_left_apart(result[at - 1], result[at]) }
  }

  best = best_totals(scores, scraps.size)
  prove every other: List<Pair> {
    if is_pairing(other, tokens, scraps) { total(other, scores) <= best[0][0] }
  } by {
    nothing_beats_the_table(other, best, scores, scraps.size)
  }

  var pairs = List<Pair>(), t = 0, s = 0
  while t < tokens.size or s < scraps.size {
    invariant 0 <= t <= tokens.size and pairs.filter_map(pair => pair.token()) == tokens[..t]
    invariant 0 <= s <= scraps.size and pairs.filter_map(pair => pair.scrap()) == scraps[..s]
    invariant total(pairs, scores) + best[t][s] == best[0][0]
    invariant if scores.all(row => row.all(score => score > 0)) {
      every at in 1..pairs.size { not are_left_apart(pairs[at - 1], pairs[at]) }
    }

    invariant if pairs.last() is some(:word_only(_)) { t > 0 and best[t - 1][s] == best[t][s] }
    invariant if pairs.last() is some(:scrap_only(_)) { s > 0 and best[t][s - 1] == best[t][s] }

    if t < tokens.size and s < scraps.size and best[t][s] == scores[t][s] + best[t + 1][s + 1] {
      pairs.push(:both(tokens[t], scraps[s]))
      t += 1
      s += 1
    } else if s < scraps.size and (t == tokens.size or best[t][s] == best[t][s + 1]) {
      pairs.push(:scrap_only(scraps[s]))
      s += 1
    } else {
      pairs.push(:word_only(tokens[t]))
      t += 1
    }
  }

  pairs
}

// Row t and column s have the best total for the tokens from t on and the scraps from s on.
fn best_totals(scores: [List<Int>], scrap_count: Size) -> List<List<Int>> {
  proved require is_grid(scores, scores.size, scrap_count)
  claim is_table(result, scores, scrap_count)

  var best = List.filled(scores.size + 1, List.filled(scrap_count + 1, 0))
  for t in reverse 0..scores.size {
    for s in reverse 0..scrap_count {
      invariant every i in 0..=scores.size {
        every j in 0..=scrap_count {
          if i > t or j == scrap_count or (i == t and j >= s) {
            is_filled(best, scores, scrap_count, i, j)
          }
        }
      }

      best[t][s] = max(scores[t][s] + best[t + 1][s + 1], max(best[t + 1][s], best[t][s + 1]))
    }
  }

  best
}

// How many words the player has got past, whether by writing them or by skipping them. It takes no
// account of what the typist will make of the scraps, so it gives nothing away.
pub fn words_covered(tokens: [Token], scraps: [Scrap], notebook: Notebook) -> Int {
  pairs = pair_by_likeness(tokens, scraps, notebook)
  last = pairs.find_last_where(pair => pair is :both(_, _)) else return 0
  pairs[..last + 1].count(pair => pair.token() is not none)
}

// Whether the player has got to the end of the letter.
pub fn is_all_written(tokens: [Token], scraps: [Scrap], notebook: Notebook) -> Bool {
  // The last thing on the pad really is a way to write his last word.
  claim if result {
    (scraps.last(), tokens.last()) is (some(scrap), some(token))
      and (could_mean(scrap, token.word) or notebook.meaning(scrap) == token.word)
  }

  (some(scrap), some(token)) = (scraps.last(), tokens.last()) else return false
  stands_for(scrap, token.word, notebook) and words_covered(tokens, scraps, notebook) == tokens.size
}

fn pair_by_likeness(tokens: [Token], scraps: [Scrap], notebook: Notebook) -> List<Pair> {
  scores = tokens.map(token => scraps.map(scrap => likeness(token.word, scrap, notebook)))
  pair_up(tokens, scraps, scores)
}

// No word and no scrap is lost, repeated or moved.
pub spec fn is_pairing(pairs: [Pair], tokens: [Token], scraps: [Scrap]) -> Bool {
  pairs.filter_map(pair => pair.token()) == tokens
    and pairs.filter_map(pair => pair.scrap()) == scraps
}

pub spec fn are_left_apart(a: Pair, b: Pair) -> Bool {
  (a, b) is (:word_only(_), :scrap_only(_)) | (:scrap_only(_), :word_only(_))
}

pub spec fn is_grid(rows: [List<Int>], height: Int, width: Int) -> Bool {
  rows.size == height and every row in rows { row.size == width }
}

pub spec fn words_used(pairs: [Pair]) -> Int { pairs.filter_map(pair => pair.token()).size }
pub spec fn scraps_used(pairs: [Pair]) -> Int { pairs.filter_map(pair => pair.scrap()).size }

// The sum of the scores of the words and scraps that are paired.
pub spec fn total(pairs: [Pair], scores: [List<Int>]) -> Int {
  last = pairs.last() else return 0
  earlier = pairs[..pairs.size - 1]
  score = scores.get(words_used(earlier))?.get(scraps_used(earlier)) else 0
  total(earlier, scores) + if last is :both(_, _) { score } else { 0 }
}
