// The shop's noises, which are all made on the spot.
import browser
import storage

live muted = storage.slot("muted", false)

pub live is_on = not @muted.value

// A browser allows sound only after a click or a key press, so this is made for the first note.
var audio: AudioContext? = none

pub fn toggle() {
  @muted.set(@is_on)
  if @is_on { sale() }
}

// A swish upward, and then a plop for each doughnut as the run lands.
pub fn flip(doughnuts: Int) {
  note(220.0, 520.0, delay: 0.0, length: 0.2, volume: 0.07)
  for i in 0..doughnuts {
    pitch = 330.0 + F64(i) * 45.0
    note(pitch, pitch / 3.0, delay: 0.42 + F64(i) * 0.035, length: 0.12, volume: 0.12)
  }
}

pub fn sale() {
  note(1319.0, 1319.0, delay: 0.0, length: 0.12, volume: 0.08)
  note(1760.0, 1760.0, delay: 0.07, length: 0.5, volume: 0.08)
}

pub fn smoke_alarm() {
  for i in 0..3 {
    note(990.0, 970.0, delay: 0.6 + F64(i) * 0.2, length: 0.16, volume: 0.08)
  }
}

// A note for each star, rising through a chord.
pub fn stars(count: Int) {
  for i, pitch in [523.0, 659.0, 784.0][..count] {
    note(pitch, pitch, delay: 0.15 + F64(i) * 0.18, length: 0.7, volume: 0.14)
  }
}

// The pitches are in hertz, and the times are in seconds.
fn note(from: F64, to: F64, delay: F64 = 0.0, length: F64 = 0.2, volume: F64 = 0.1) {
  if not @is_on { return }
  if @audio is none and window.supports("AudioContext") { @audio = AudioContext() }
  context = @audio else return
  start = context.current_time + delay
  tone = OscillatorNode(context, type: :triangle)
  tone.frequency.set_value_at_time(from, start)
  tone.frequency.exponential_ramp_to_value_at_time(to, start + length)
  fade = GainNode(context)
  fade.gain.set_value_at_time(volume, start)
  fade.gain.exponential_ramp_to_value_at_time(0.001, start + length)
  tone.connect(fade)
  fade.connect(context.destination)
  tone.start(start)
  tone.stop(start + length)
}
