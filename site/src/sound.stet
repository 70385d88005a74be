// Small chimes. A tap plays a note for each neighbor, so a count can be heard as well as seen.
import storage
import ./speaker { Speaker }

pub live is_muted = storage.slot("muted", false)

// In semitones.
const pentatonic = [0, 2, 4, 7, 9, 12, 14]

pub fn toggle() { @is_muted.set(not @is_muted.value) }

// A six only knocks, on one low note.
pub fn play_count(neighbor_count: Int) {
  for i in 0..neighbor_count {
    delay = 0.6 * F64(i) / F64(neighbor_count)
    if neighbor_count == 6 { ring(-12, delay, 0.12) } else { ring(pentatonic[i], delay, 0.7) }
  }
}

pub fn play_cleared() {
  for i, semitones in [-12, 0, 7, 16] { ring(semitones, 0.8 + 0.05 * F64(i), 2.4) }
}

fn ring(semitones: Int, delay: F64, length: F64) {
  claim if old @is_muted.value { Speaker.play never called }

  // A note starts as it's played, so there's no time between the check and the sound.
  claim before Speaker.play(_, wait, _) { wait == 0.0 }

  if not @is_muted.value { Speaker.play(semitones, delay, length) }
}
