// Why joining the page's words and paragraphs loses none of them.
part of layout

proof fn space_keeps_words_apart(a: [u8], gap: u8, b: [u8]) {
  require gap == ' ' or gap == '\n'
  claim (a + [gap] + b).word_list() == a.word_list() + b.word_list()
}

proof fn joining_keeps_words(texts: [Text], gap: Str) {
  require gap == " " or gap == "\n\n"
  claim texts.join(gap).word_list() == texts.flat_map(text => text.word_list())

  if texts.size > 1 {
    (earlier, last) = (texts[..texts.size - 1], texts[texts.size - 1])
    joining_keeps_words(earlier, gap)
    space_keeps_words_apart(earlier.join(gap), gap[0], gap.bytes[1..] + last.bytes)
  }
}

proof fn lines_have_all_words(entries: [Entry], found: [Paragraph], lines: [Text]) {
  require lines.size == found.size
  require every at, it in found {
    is_paragraph(it, entries) and lines[at].word_list() == words_shown(entries[it.from..it.to])
  }

  claim lines.flat_map(line => line.word_list())
    == words_shown(found.flat_map(it => entries[it.from..it.to]))

  if found.size > 0 {
    lines_have_all_words(entries, found[..found.size - 1], lines[..found.size - 1])
  }
}
