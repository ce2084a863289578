// Carries what's proved of a grid of scores over to the words and scraps themselves.
part of marking

spec fn has_closenesses(
  scores: [List<Int>],
  tokens: [Token],
  scraps: [Scrap],
  notebook: Notebook,
) -> Bool {
  is_grid(scores, tokens.size, scraps.size) and every t, token in tokens {
    every s, scrap in scraps { scores[t][s] == closeness(token, scrap, notebook) }
  }
}

proof fn total_is_closeness(
  pairs: [Pair],
  tokens: [Token],
  scraps: [Scrap],
  notebook: Notebook,
  scores: [List<Int>],
) {
  require has_closenesses(scores, tokens, scraps, notebook)
  require pairs.filter_map(pair => pair.token()).is_prefix_of(tokens)
  require pairs.filter_map(pair => pair.scrap()).is_prefix_of(scraps)
  claim total(pairs, scores) == points_for(pairs, notebook)

  if pairs.size > 0 {
    total_is_closeness(pairs[..pairs.size - 1], tokens, scraps, notebook, scores)
  }
}

proof fn word_fits_itself(word: [u8]) {
  claim appear_in_order(word, word)

  if word.size > 0 { word_fits_itself(word[1..]) }
}

proof fn faultless_has_full_points(pairs: [Pair], notebook: Notebook) {
  require every pair in pairs { is_faultless(pair, notebook) }
  claim points_for(pairs, notebook) == 9 * scraps_used(pairs)

  if pairs.size > 0 { faultless_has_full_points(pairs[..pairs.size - 1], notebook) }
}

proof fn full_points_leave_no_fault(entries: [Entry], notebook: Notebook) {
  require every entry in entries { is_honest(entry, notebook) }

  spec full = 9 * entries.filter_map(entry => entry.scrap()).size
  claim points_on_page(entries, notebook) <= full
  claim if points_on_page(entries, notebook) == full {
    every entry in entries { entry is :right(_, _) | :missed(_) }
  }

  if entries.size > 0 {
    full_points_leave_no_fault(entries[..entries.size - 1], notebook)
  }
}
