// When the boss says each word, and how long it hangs in the air. Times are in milliseconds.
import json { Json }
import ./letter { Token }
import ./phrases { Day }

// Most people type about 40 words a minute.
pub table Pace | title: Str | monday_speed: Int {
  stroll       | "Stroll"   | 45
  stride       | "Stride"   | 60
  stampede     | "Stampede" | 85
}

pub Pace is Json

// In words a minute, where a word is five characters, as in a typing test.
pub fn Pace.speed(self, day: Day) -> Int {
  claim result > 40
  claim result
    == 3 * Int(day) + match self {
      :stroll => 45
      :stride => 60
      :stampede => 85
    }

  @monday_speed + 3 * Int(day)
}

// He speeds up each day, and a faster pace's Monday outruns a slower one's Friday.
pub proof fn he_gets_faster(pace: Pace, other_pace: Pace, day: Day, other_day: Day) {
  claim if Int(day) < Int(other_day) { pace.speed(day) < pace.speed(other_day) }
  claim if Int(pace) < Int(other_pace) { pace.speed(day) < other_pace.speed(other_day) }
}

const throat_clearing_ms = 2000
const fading_after_ms = 4500
const gone_after_ms = 7000
const grace_ms = 7000

pub type Timetable { starts: List<Int>, speech_ends: Int }
  // He says the words in order, and none of them after he has finished.
  claim every later in 0..@starts.size {
    every earlier in 0..later { @starts[earlier] <= @starts[later] }
  }
  claim every start in @starts { 2000 <= start <= @speech_ends }

// A word takes longer the more letters it has, and he draws breath at punctuation. He makes up for
// those breaths, so that the whole letter goes at `speed`.
pub fn Timetable.new(tokens: [Token], speed: Int) -> Timetable {
  require speed > 0
  claim result.starts.size == tokens.size
  claim if result.starts.first() is some(start) { start == 2000 }

  // To the millisecond, the letter takes as long as typing it in full would at that speed.
  claim result.speech_ends - 2000 == 60_000 * tokens.sum(keystrokes) / (5 * speed)

  // Each word has its share of that time, so he neither rushes nor dawdles in any part of it.
  claim every at, start in result.starts {
    start - 2000 == (result.speech_ends - 2000) * tokens[..at].sum(beats) / tokens.sum(beats)
  }

  characters = tokens.sum(token => token.text().size + 1)
  speech_ms = characters * 60_000 / (5 * speed)
  all_beats = tokens.sum(beats)
  var starts = List<Int>(), beats_so_far = 0
  for at, token in tokens {
    invariant starts.size == at and beats_so_far == tokens[..at].sum(beats)
    invariant every i, start in starts {
      start - 2000 == speech_ms * tokens[..i].sum(beats) / all_beats
    }

    invariant every start in starts { 2000 <= start <= 2000 + speech_ms * beats_so_far / all_beats }
    invariant every later in 0..starts.size {
      every earlier in 0..later { starts[earlier] <= starts[later] }
    }

    starts.push(throat_clearing_ms + speech_ms * beats_so_far / all_beats)
    beats_so_far += beats(token)
  }

  Timetable { starts, speech_ends: throat_clearing_ms + speech_ms }
}

// Its letters, its punctuation and a space.
spec fn keystrokes(token: Token) -> Int { token.word.size + token.punctuation.size + 1 }

fn beats(token: Token) -> Int {
  claim token.word.size < result <= token.word.size + 5

  token.word.size + if token.punctuation.is_empty() { 1 } else { 5 }
}

// Each of these counts words from the start of the letter.
pub fn Timetable.spoken(self, now: Int) -> Size {
  claim result <= @starts.size
  claim every at, start in @starts { (at < result) == (start <= now) }

  @starts.count(start => start <= now)
}

pub fn Timetable.fading(self, now: Int) -> Size { @spoken(now - fading_after_ms) }

pub fn Timetable.gone(self, now: Int) -> Size {
  // Each word stays for seven seconds.
  claim every at, start in @starts { (at < result) == (now - start >= 7000) }

  @spoken(now - gone_after_ms)
}

pub fn Timetable.has_finished_speaking(self, now: Int) -> Bool { now >= @speech_ends }

// The pad is taken away a little after his last word.
pub fn Timetable.time_left(self, now: Int) -> Int {
  claim (result > 0) == (now - @speech_ends < 7000)

  // It's never taken while a word is still to come, or still in the air.
  claim if result == 0 { @gone(now) == @starts.size }

  max(0, @speech_ends + grace_ms - now)
}
