// Small chimes. A tap plays a note for each neighbor, so a count can be heard as well as seen.
import browser
import storage

pub live is_muted = storage.slot("muted", false)

// A browser allows sound only after a click or a key press, so this is made for the first note.
var audio: AudioContext? = none

// In semitones.
const pentatonic = [0, 2, 4, 7, 9, 12, 14]

pub fn toggle() { @is_muted.set(not @is_muted.value) }

// A six only knocks, on one low note.
pub fn play_count(neighbor_count: Int) {
  for i in 0..neighbor_count {
    delay = 0.6 * F64(i) / F64(neighbor_count)
    if neighbor_count == 6 { ring(-12, delay, 0.12) } else { ring(pentatonic[i], delay, 0.7) }
  }
}

pub fn play_cleared() {
  for i, semitones in [-12, 0, 7, 16] { ring(semitones, 0.8 + 0.05 * F64(i), 2.4) }
}

fn ring(semitones: Int, delay: F64, length: F64) {
  claim if old @is_muted.value { play_tone never called }

  if not @is_muted.value { play_tone(semitones, delay, length) }
}

fn play_tone(semitones: Int, delay: F64, length: F64) {
  if @audio is none and window.supports("AudioContext") { @audio = AudioContext() }
  context = @audio else return
  start = context.current_time + delay
  tone = OscillatorNode(context, frequency: 440.0 * (F64(semitones) / 12.0).exp2(), type: :sine)
  volume = GainNode(context, gain: 0.0)
  volume.gain.set_value_at_time(0.0, start)
  volume.gain.linear_ramp_to_value_at_time(0.09, start + 0.008)
  volume.gain.exponential_ramp_to_value_at_time(0.0005, start + length)
  tone.connect(volume)
  volume.connect(context.destination)
  tone.start(start)
  tone.stop(start + length)
}
