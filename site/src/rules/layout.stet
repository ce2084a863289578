// Lays out the typist's words as a letter. The capitals, punctuation and paragraphs are borrowed
// from the dictation, so that a misreading sits in a proper sentence. The words are hers alone.
import ./marking { Entry, Misreading }

// It's empty for a word that was missed.
pub fn text_of(entry: Entry) -> Text {
  typed = entry.typed() else return ""
  token = entry.token() else return typed
  token.dress(typed) + token.punctuation
}

// The positions of a paragraph's entries.
pub data Paragraph { key from: Int, to: Int }

pub fn paragraphs(entries: [Entry]) -> List<Paragraph> {
  var found = List<Paragraph>(), from = 0
  for at, entry in entries {
    if entry.token()?.ends_paragraph == true or at == entries.size - 1 {
      found.push(Paragraph { from, to: at + 1 })
      from = at + 1
    }
  }

  found
}

pub fn plain_text(entries: [Entry]) -> Text {
  lines = paragraphs(entries).map(paragraph => {
    entries[paragraph.from..paragraph.to].map(text_of).filter(text => text != "").join(" ")
  })

  lines.filter(line => line != "").join("\n\n")
}

pub fn misreadings(entries: [Entry]) -> List<Misreading> {
  entries.filter_map(entry => if entry is :misread(misreading) { misreading } else { none })
}

// The misreading that the boss picks on. A long word is usually the funniest, and a scrap that she
// only copied out is the least.
pub fn worst_howler(entries: [Entry]) -> Misreading? {
  misreadings(entries).max_by(it => (it.typed != it.scrap, it.typed.size))
}
