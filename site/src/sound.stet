// Small chimes. A tap plays a note for each neighbor, so a count can be heard as well as seen.
import storage
import ./speaker { Speaker }

pub live is_muted = storage.slot("muted", false)

// In semitones.
const pentatonic = [0, 2, 4, 7, 9, 12, 14]

pub fn toggle() { @is_muted.set(not @is_muted.value) }

// A six only knocks, on one low note.
pub fn play_count(neighbor_count: Int) {
  for i in 0..neighbor_count {
    delay = 600ms * i / neighbor_count
    if neighbor_count == 6 {
      play_after(delay, -12, 0.12)
    } else {
      play_after(delay, pentatonic[i], 0.7)
    }
  }
}

pub fn play_cleared() {
  for i, semitones in [-12, 0, 7, 16] { play_after(800ms + 50ms * i, semitones, 2.4) }
}

// A note waits here and not in the speaker, since the player may mute meanwhile. The first doesn't
// wait at all, as a browser may only let sound begin during the tap itself.
action play_after(delay: Duration, semitones: Int, length: F64) {
  overlap if running

  if delay > 0s { await sleep(delay) }
  play_note(semitones, length)
}

fn play_note(semitones: Int, length: F64) {
  claim if old @is_muted.value { Speaker.play never called }

  if not @is_muted.value { Speaker.play(semitones, length) }
}
