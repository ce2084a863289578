// Lays out the typist's words as a letter. The capitals, punctuation and paragraphs are borrowed
// from the dictation, so that a misreading sits in a proper sentence. The words are hers alone.
import ./letter { Token }
import ./marking { Entry, Misreading }

part proofs/layout

// It's empty for a word that was missed.
pub fn text_of(entry: Entry) -> Text {
  claim result == shown(entry)

  typed = entry.typed() else return ""
  token = entry.token() else return typed
  token.dress(typed) + token.punctuation
}

// The positions of a paragraph's entries.
pub data Paragraph { key from: Int, to: Int }

pub fn paragraphs(entries: [Entry]) -> List<Paragraph> {
  claim every paragraph in result { is_paragraph(paragraph, entries) }

  // Going through the paragraphs visits every entry once, in order.
  claim result.flat_map(it => entries[it.from..it.to]) == entries

  var found = List<Paragraph>(), from = 0
  for at, entry in entries {
    invariant 0 <= from <= at and (at < entries.size or from == at)
    invariant found.flat_map(it => entries[it.from..it.to]) == entries[..from]
    invariant every i in from..at { not ends_paragraph(entries[i]) }

    if entry.token()?.ends_paragraph == true or at == entries.size - 1 {
      found.push(Paragraph { from, to: at + 1 })
      from = at + 1
    }
  }

  found
}

pub fn plain_text(entries: [Entry]) -> Text {
  // It has the page's words in order, with none lost, added, changed or run together.
  claim result.word_list() == words_shown(entries)

  found = paragraphs(entries)
  lines = found.map(paragraph => line_of(entries[paragraph.from..paragraph.to]))
  proof lines_have_all_words(entries, found, lines)
  join_filled(lines, "\n\n")
}

fn line_of(entries: [Entry]) -> Text {
  claim result.word_list() == words_shown(entries)

  texts = entries.map(text_of)
  proof flat_map_same(texts, text => text.word_list(), entries, entry => shown(entry).word_list())
  join_filled(texts, " ")
}

// Joins those that aren't empty.
fn join_filled(texts: [Text], gap: Str) -> Text {
  proved require gap == " " or gap == "\n\n"
  claim result.word_list() == texts.flat_map(text => text.word_list())

  filled = texts.filter(text => text != "")
  proof filter_flat_map(texts, text => text != "", text => text.word_list())
  proof joining_keeps_words(filled, gap)
  filled.join(gap)
}

pub fn misreadings(entries: [Entry]) -> List<Misreading> {
  claim result.map(it => Entry.misread(it)) == entries.filter(entry => entry is :misread(_))

  entries.filter_map(entry => if entry is :misread(misreading) { misreading } else { none })
}

// The misreading that the boss picks on. A long word is usually the funniest, and a scrap that she
// only copied out is the least.
pub fn worst_howler(entries: [Entry]) -> Misreading? {
  claim if result is some(howler) {
    entries.has(:misread(howler))
  } else {
    not entries.any(entry => entry is :misread(_))
  }

  misreadings(entries).max_by(it => (it.typed != it.scrap, it.typed.size))
}

// The typist's word, with nothing changed but its capital, and then the dictation's punctuation.
spec fn shown(entry: Entry) -> [u8] {
  match entry {
    :right(token, _) => in_place_of(token, token.word)
    :misread(misreading) => in_place_of(misreading.token, misreading.typed)
    :extra(_, typed) => typed
    :missed(_) => []
  }
}

spec fn words_shown(entries: [Entry]) -> List<List<u8>> {
  entries.flat_map(entry => shown(entry).word_list())
}

spec fn in_place_of(token: Token, word: [u8]) -> [u8] {
  first = word.first() else return token.punctuation
  is_capital = token.is_capital or word == "i"
  [if is_capital { first.upper_ascii() } else { first }] + word[1..] + token.punctuation.bytes
}

spec fn ends_paragraph(entry: Entry) -> Bool {
  entry.token() is some(token) and token.ends_paragraph
}

// It runs to the first place where he ended a paragraph, or else to the end of the page.
spec fn is_paragraph(paragraph: Paragraph, entries: [Entry]) -> Bool {
  0 <= paragraph.from < paragraph.to <= entries.size
    and (every at in paragraph.from..paragraph.to - 1 { not ends_paragraph(entries[at]) })
    and (paragraph.to == entries.size or ends_paragraph(entries[paragraph.to - 1]))
}
