// Scraps, which are what the player writes in place of words.

pub type Scrap = Text where is_spelling(it), "Use only the letters a to z."
pub type Word = Text where is_spelling(it), "Use only the letters a to z."

pub fn is_spelling(text: Str) -> Bool { not text.is_empty() and text.bytes.all(is_letter) }

fn is_letter(byte: u8) -> Bool { byte is 'a'..='z' }

// Whether `word` has all of `letters` in order, perhaps with others between them. Each letter of
// the word is either used or passed over.
pub spec fn appear_in_order(letters: [u8], word: [u8]) -> Bool {
  claim if result { letters.size <= word.size }
  decreases word.size

  if letters.is_empty() { return true }
  if word.is_empty() { return false }
  is_used = letters[0] == word[0] and appear_in_order(letters[1..], word[1..])
  is_used or appear_in_order(letters, word[1..])
}

// The brief's rule: the word starts the same way as the scrap, and contains its letters in order.
pub spec fn could_mean(scrap: [u8], word: [u8]) -> Bool {
  scrap.size > 0 and word.size > 0 and scrap[0] == word[0] and appear_in_order(scrap, word)
}

pub fn fits(scrap: [u8], word: [u8]) -> Bool {
  claim result == could_mean(scrap, word)

  if scrap.is_empty() or word.is_empty() or scrap[0] != word[0] { return false }
  var found = 0
  for at, letter in word {
    invariant appear_in_order(scrap, word) == appear_in_order(scrap[found..], word[at..])

    if found < scrap.size and scrap[found] == letter {
      proof first_letter_can_go(scrap[found..], word[at + 1..])
      found += 1
    }
  }

  found == scrap.size
}

// This is why `fits` loses nothing by matching each letter as early as it can.
pub proof fn first_letter_can_go(letters: [u8], word: [u8]) {
  require letters.size > 0
  claim if appear_in_order(letters, word) { appear_in_order(letters[1..], word) }

  if word.size > 0 { first_letter_can_go(letters, word[1..]) }
}

pub fn is_apostrophe(c: Char) -> Bool { c is '\'' | '‘' | '’' }

// An apostrophe is read as if it weren't there, wherever a scrap is written.
pub fn without_apostrophes(text: Str) -> Text {
  var kept = ""
  for c in text.chars {
    if not is_apostrophe(c) { kept.push_char(c) }
  }

  kept
}

// Reads a pad of notes. Capitals and apostrophes don't matter, and anything else but a letter ends
// a scrap.
pub fn scraps_in(pad: Str) -> List<Scrap> {
  claim result.map(scrap => scrap.bytes) == as_read(pad).map(letter_or_space).word_list()

  var spaced = ""
  for c in pad.char_list() {
    if is_apostrophe(c) { continue }
    byte = (u8.of(u32(c)) else ' ').lower_ascii()
    spaced.push(if is_letter(byte) { byte } else { ' ' })
  }

  prove spaced.bytes == as_read(pad).map(letter_or_space)
  proof words_are_spellings(spaced)
  spaced.words().list().filter_map(word => Scrap.of(word))
}

// The characters that count, which are all but the apostrophes.
spec fn as_read(pad: Str) -> [Char] { pad.char_list().filter(c => c is not '\'' | '‘' | '’') }

spec fn letter_or_space(c: Char) -> u8 {
  match c {
    'a'..='z' => u8(u32(c))
    'A'..='Z' => u8(u32(c)) - 'A' + 'a'
    else => ' '
  }
}

// Adding apostrophes to a pad, or taking them out, leaves its scraps as they were. They're all that
// a sheet keeps of the pad, so her page and the pay stay the same too.
pub proof fn apostrophes_change_nothing(pad: Str, other: Str) {
  require as_read(pad) == as_read(other)
  claim scraps_in(pad) == scraps_in(other)
}

// The same, without a last scrap that's still being written.
pub fn finished_scraps_in(pad: Str) -> List<Scrap> {
  scraps_in(without_apostrophes(pad).lower_ascii().trim_end_chars(ascii_set_where(is_letter)))
}

proof fn words_are_spellings(text: [u8]) {
  require every byte in text { is_letter(byte) or byte == ' ' }
  claim every word in text.word_list() {
    word.size > 0 and every byte in word { is_letter(byte) }
  }
}
