// When the boss says each word, and how long it hangs in the air. Times are in milliseconds.
import json { Json }
import ./letter { Token }
import ./phrases { Day }

// Most people type about 40 words a minute.
pub table Pace | title: Str | monday_speed: Int {
  stroll       | "Stroll"   | 45
  stride       | "Stride"   | 60
  stampede     | "Stampede" | 85
}

pub Pace is Json

// In words a minute, where a word is five characters, as in a typing test.
pub fn Pace.speed(self, day: Day) -> Int {
  claim result > 40

  @monday_speed + 3 * Int(day)
}

const throat_clearing_ms = 2000
const fading_after_ms = 4500
const gone_after_ms = 7000
pub const grace_ms = 7000

pub type Timetable { starts: List<Int>, speech_ends: Int }

// A word takes longer the more letters it has, and he draws breath at punctuation. He makes up for
// those breaths, so that the whole letter goes at `speed`.
pub fn Timetable.new(tokens: [Token], speed: Int) -> Timetable {
  characters = tokens.sum(token => token.text().size + 1)
  speech_ms = characters * 60_000 / (5 * speed)
  all_beats = tokens.sum(beats)
  var starts = List<Int>(), beats_so_far = 0
  for token in tokens {
    starts.push(throat_clearing_ms + speech_ms * beats_so_far / all_beats)
    beats_so_far += beats(token)
  }

  Timetable { starts, speech_ends: throat_clearing_ms + speech_ms }
}

fn beats(token: Token) -> Int {
  token.word.size + if token.punctuation.is_empty() { 1 } else { 5 }
}

// Each of these counts words from the start of the letter.
pub fn Timetable.spoken(self, now: Int) -> Size { @starts.count(start => start <= now) }
pub fn Timetable.fading(self, now: Int) -> Size { @spoken(now - fading_after_ms) }
pub fn Timetable.gone(self, now: Int) -> Size { @spoken(now - gone_after_ms) }

pub fn Timetable.has_finished_speaking(self, now: Int) -> Bool { now >= @speech_ends }

// The pad is taken away a little after his last word.
pub fn Timetable.time_left(self, now: Int) -> Int { max(0, @speech_ends + grace_ms - now) }
