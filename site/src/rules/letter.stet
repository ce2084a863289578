// A business letter, as the boss means it to be.
import json { Json }
import random { Rng }
import ./phrases { Day }
import ./scrap { Word }

// A word of the letter, with what the page needs to lay it out.
pub data Token {
  word: Word,
  is_capital: Bool = false,
  punctuation: Text = "",
  ends_paragraph: Bool = false,
}

pub Token is Json

// Gives this token's capital to a word that stands in its place.
pub fn Token.dress(self, word: Str) -> Text {
  if @is_capital or word == "i" { capitalized(word) } else { Text(word) }
}

pub fn capitalized(word: Str) -> Text { word[..1].upper_ascii() + word[1..] }

pub fn Token.text(self) -> Text { @dress(@word) + @punctuation }

// Splits text into tokens. Each line is a paragraph.
pub fn tokens_of(text: Str) -> List<Token> {
  var tokens = List<Token>()
  for line in text.lines() {
    pieces = line.words().list()
    for at, piece in pieces {
      (letters, punctuation) = split_punctuation(piece)
      tokens.push(Token {
        word: Word.of(letters.lower_ascii()) else panic("a phrase has a word that can't be typed"),
        is_capital: letters[0] is 'A'..='Z',
        punctuation,
        ends_paragraph: at == pieces.size - 1,
      })
    }
  }

  tokens
}

pub fn split_punctuation(piece: Str) -> (Str, Str) {
  letters = piece.trim_end_chars(ascii_set(".,"))
  (letters, piece[letters.size..])
}

// Who and what a week's letters are about.
pub data Cast { goods: Text, client: Text, staff: Text }

// The words that are no use once the week is over.
pub fn Cast.passing_words(self) -> List<Text> {
  "{@goods} {@client}".lower_ascii().words().list().map(word => Text(word))
}

pub fn cast_for(seed: Int) -> Cast {
  var rng = random.new(seed)
  Cast {
    goods: pick(edit rng, phrases.goods),
    client: pick(edit rng, phrases.clients),
    staff: pick(edit rng, phrases.staff),
  }
}

// The same seed and day always give the same letter. From Wednesday on, it has an extra sentence.
pub fn compose(seed: Int, day: Day) -> List<Token> {
  var rng = random.stream(seed, 1 + Int(day))
  script = phrases.script_for(day)
  opening = pick(edit rng, script.openings)
  middle = rng.sample(script.middles, if day is :monday | :tuesday { 1 } else { 2 }).join(" ")
  closing = pick(edit rng, script.closings)
  sign_off = pick(edit rng, phrases.sign_offs)

  cast = cast_for(seed)
  draft = "Dear $client,\n{opening} {middle}\n{closing}\n{sign_off}"
    .replace("$goods", cast.goods)
    .replace("$client", cast.client)
    .replace("$staff", cast.staff)
  tokens_of(draft.lines().map(line => make_choices(edit rng, line)).join("\n"))
}

fn make_choices(edit rng: Rng, line: Str) -> Text {
  var chosen = List<Text>()
  for piece in line.words() {
    (choices, punctuation) = split_punctuation(piece)
    chosen.push(pick(edit rng, choices.split('/').list().map(word => Text(word))) + punctuation)
  }

  chosen.join(" ")
}

fn pick(edit rng: Rng, choices: [Text]) -> Text {
  rng.choice(choices) else panic("a list of phrases is empty")
}
