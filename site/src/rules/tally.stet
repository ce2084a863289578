// What a marked page is worth.
import ./marking { Entry }

pub const cents_per_word = 2
pub const cents_per_letter_saved = 1

pub data Tally { right: Int, misread: Int, missed: Int, stray: Int, letters_saved: Int }

pub fn tally(entries: [Entry]) -> Tally {
  Tally {
    right: entries.count(entry => entry is :right(_, _)),
    misread: entries.count(entry => entry is :misread(_)),
    missed: entries.count(entry => entry is :missed(_)),
    stray: entries.count(entry => entry is :stray(_, _)),
    letters_saved: entries.sum(letters_saved),
  }
}

// Only a scrap that worked saves anything. A private abbreviation may be longer than its word.
fn letters_saved(entry: Entry) -> Int {
  claim result >= 0

  :right(token, scrap) = entry else return 0
  max(0, token.word.size - scrap.size)
}

pub fn Tally.words(self) -> Int { @right + @misread + @missed }

pub fn Tally.wage(self) -> Int { @right * cents_per_word }

// The bonus makes it worth leaving letters out, even for someone who could keep up without.
pub fn Tally.bonus(self) -> Int { @letters_saved * cents_per_letter_saved }

pub fn Tally.cents(self) -> Int { @wage() + @bonus() }

pub fn dollars(cents: Int) -> Text { "${cents / 100}.{(cents % 100).zero_pad(2)}" }

pub table Grade | stamp: Str    | remark: Str {
  framed        | "Framed"      | "Not a word out of place. Are you after my job?"
  signed        | "Signed"      | "That will do. Nobody reads these anyway."
  sent_anyway   | "Sent anyway" | "Post it, and let us hope they are short-sighted."
  retype        | "Retype"      | "This is not a letter. It is a cry for help."
  burn          | "Burn this"   | "Fetch me a match and two aspirins."
}

pub fn Tally.grade(self) -> Grade {
  places = @words() + @stray
  match if places == 0 { 0 } else { 100 * @right / places } {
    100 => :framed
    85..=99 => :signed
    60..=84 => :sent_anyway
    30..=59 => :retype
    else => :burn
  }
}
