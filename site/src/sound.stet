// The office's noises, which are all made from plain tones.
import browser
import storage

live saved_muting = storage.slot("muted", false)
pub live is_muted = @saved_muting.value

// A browser allows sound only after a click or a key press, so this is made for the first noise.
var audio: AudioContext? = none

pub fn toggle() { @saved_muting.set(not @is_muted) }

// The pitch slides from `from` to `to`, in hertz, as the tone dies away.
data Tone { from: F64, to: F64, seconds: F64, volume: F64, delay: F64 = 0.0 }

// He says about one syllable for every three letters, and each word has its own tune.
pub fn mumble(word: Str) {
  for syllable in 0..word.size.ceil_div(3) {
    pitch = 150.0 + 9.0 * F64(word[syllable * 3] % 8)
    play(Tone {
      from: pitch,
      to: pitch * 0.8,
      seconds: 0.2,
      volume: 0.16,
      delay: 0.17 * F64(syllable),
    })
  }
}

pub fn clack() {
  play(Tone { from: 1800.0 + F64(Random.below(900)), to: 160.0, seconds: 0.03, volume: 0.1 })
}

pub fn bell() {
  play(Tone { from: 2093.0, to: 2090.0, seconds: 0.9, volume: 0.07 })
}

pub fn thump() {
  play(Tone { from: 170.0, to: 45.0, seconds: 0.22, volume: 0.4, delay: 0.2 })
}

fn play(tone: Tone) {
  if @is_muted { return }
  if @audio is none and window.supports("AudioContext") { @audio = AudioContext() }
  context = @audio else return
  start = context.current_time + tone.delay
  end = start + tone.seconds

  oscillator = OscillatorNode(context, type: :triangle)
  oscillator.frequency.set_value_at_time(tone.from, start)
  oscillator.frequency.exponential_ramp_to_value_at_time(tone.to, end)
  loudness = GainNode(context)
  loudness.gain.set_value_at_time(tone.volume, start)
  loudness.gain.exponential_ramp_to_value_at_time(0.001, end)
  oscillator.connect(loudness)
  loudness.connect(context.destination)
  oscillator.start(start)
  oscillator.stop(end)
}
