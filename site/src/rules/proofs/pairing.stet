// Why the table that `pair_up` follows leads to the best pairing.
part of pairing

spec fn is_table(best: [List<Int>], scores: [List<Int>], scrap_count: Int) -> Bool {
  is_grid(scores, scores.size, scrap_count)
    and is_grid(best, scores.size + 1, scrap_count + 1)
    and every t in 0..=scores.size {
      every s in 0..=scrap_count { is_filled(best, scores, scrap_count, t, s) }
    }
}

spec fn is_filled(
  best: [List<Int>],
  scores: [List<Int>],
  scrap_count: Int,
  t: Int,
  s: Int,
) -> Bool {
  best[t][s]
    == if t == scores.size or s == scrap_count {
      0
    } else {
      max(scores[t][s] + best[t + 1][s + 1], max(best[t + 1][s], best[t][s + 1]))
    }
}

// However a pairing starts, its total so far and the best for the rest can't beat the table's first
// cell.
proof fn nothing_beats_the_table(
  pairs: [Pair],
  best: [List<Int>],
  scores: [List<Int>],
  scrap_count: Int,
) {
  require is_table(best, scores, scrap_count)
  require words_used(pairs) <= scores.size and scraps_used(pairs) <= scrap_count
  claim total(pairs, scores) + best[words_used(pairs)][scraps_used(pairs)] <= best[0][0]

  if pairs.size > 0 {
    nothing_beats_the_table(pairs[..pairs.size - 1], best, scores, scrap_count)
  }
}
