// Where notes come out. It's a port, so that a test can listen.
import browser

pub port Speaker {
  // Starts a note at once. Its pitch is counted from concert A, and its length is in seconds.
  play(semitones: Int, length: F64)
}

// A browser allows sound only after a click or a key press, so this is made for the first note.
var audio: AudioContext? = none

pub data WebAudio {}

pub WebAudio is Speaker {
  fn play(self, semitones: Int, length: F64) {
    if speaker.audio is none and window.supports("AudioContext") { speaker.audio = AudioContext() }
    context = speaker.audio else return
    start = context.current_time
    tone = OscillatorNode(context, frequency: 440.0 * (F64(semitones) / 12.0).exp2(), type: :sine)
    volume = GainNode(context, gain: 0.0)
    volume.gain.set_value_at_time(0.0, start)
    volume.gain.linear_ramp_to_value_at_time(0.09, start + 0.008)
    volume.gain.exponential_ramp_to_value_at_time(0.0005, start + length)
    tone.connect(volume)
    volume.connect(context.destination)

    // Muting can't stop a note that's waiting in the browser. No claim can name the audio clock,
    // and no test can read it, so this is checked for every note.
    if start > context.current_time { panic("a note was put off, and could start after muting") }
    tone.start(start)
    tone.stop(start + length)
  }
}
