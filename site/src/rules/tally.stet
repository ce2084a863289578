// What a marked page is worth.
import ./letter { Token }
import ./marking { Entry }
import ./scrap { Scrap, Word }

pub const cents_per_word = 2
pub const cents_per_letter_saved = 1

pub data Tally { right: Size, misread: Size, missed: Size, extra: Size, letters_saved: Int }

pub fn tally(entries: [Entry]) -> Tally {
  claim result.cents() == pay_for(entries)

  // Each place on the page is counted once, under its own heading.
  claim result.right == entries.count(entry => entry is :right(_, _))
  claim result.misread == entries.count(entry => entry is :misread(_))
  claim result.words() == entries.count(entry => entry.token() is not none)
  claim result.words() + result.extra == entries.size

  Tally {
    right: entries.count(entry => entry is :right(_, _)),
    misread: entries.count(entry => entry is :misread(_)),
    missed: entries.count(entry => entry is :missed(_)),
    extra: entries.count(entry => entry is :extra(_, _)),
    letters_saved: entries.sum(letters_saved),
  }
}

// Only a scrap that worked saves anything. A private abbreviation may be longer than its word.
fn letters_saved(entry: Entry) -> Int {
  claim result >= 0

  :right(token, scrap) = entry else return 0
  max(0, token.word.size - scrap.size)
}

pub fn Tally.words(self) -> Int { @right + @misread + @missed }

pub fn Tally.wage(self) -> Int {
  claim result == 2 * @right

  @right * cents_per_word
}

// The bonus makes it worth leaving letters out, even for someone who could keep up without.
pub fn Tally.bonus(self) -> Int {
  claim result == @letters_saved

  @letters_saved * cents_per_letter_saved
}

pub fn Tally.cents(self) -> Int { @wage() + @bonus() }

// What one word pays when she gets it right.
pub fn cents_if_right(word: Word, scrap: Scrap) -> Int {
  claim result >= 2
  claim every token: Token {
    if token.word == word { result == pay_for_entry(:right(token, scrap)) }
  }

  cents_per_word + max(0, word.size - scrap.size) * cents_per_letter_saved
}

pub fn dollars(cents: Int) -> Text {
  claim if cents >= 0 { result == "${cents / 100}.{cents / 10 % 10}{cents % 10}" }

  "${cents / 100}.{(cents % 100).zero_pad(2)}"
}

pub table Grade | stamp: Str    | remark: Str {
  framed        | "Framed"      | "Not a word out of place. Are you after my job?"
  signed        | "Signed"      | "That will do. Nobody reads these anyway."
  sent_anyway   | "Sent anyway" | "Post it, and let us hope they are short-sighted."
  retype        | "Retype"      | "This is not a letter. It is a cry for help."
  burn          | "Burn this"   | "Fetch me a match and two aspirins."
}

pub fn Tally.grade(self) -> Grade {
  // He says "not a word out of place" only when that's so.
  claim (result == :framed) == (@right > 0 and @misread + @missed + @extra == 0)

  places = @words() + @extra
  match if places == 0 { 0 } else { 100 * @right / places } {
    100 => :framed
    85..=99 => :signed
    60..=84 => :sent_anyway
    30..=59 => :retype
    else => :burn
  }
}

// The terms in README.md. The figures are written out, so that a slip in a constant is refused.
pub spec fn pay_for(entries: [Entry]) -> Int {
  // The player never owes anything, and is paid nothing for a page with no right word.
  claim result >= 0
  claim (result == 0) == (every entry in entries { entry is not :right(_, _) })

  entries.sum(pay_for_entry)
}

spec fn pay_for_entry(entry: Entry) -> Int {
  :right(token, scrap) = entry else return 0
  if scrap.size < token.word.size { 2 + token.word.size - scrap.size } else { 2 }
}

// However many scraps are crammed onto the pad, a letter pays no more than if each of his words had
// been got right from one letter.
pub proof fn pay_is_limited_by_the_dictation(entries: [Entry]) {
  claim pay_for(entries)
    <= entries.filter_map(entry => entry.token()).sum(token => token.word.size + 1)
}
