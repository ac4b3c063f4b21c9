// A few synthesized sounds.
import browser
import storage

live muted = storage.slot("muted", false)
pub live is_muted = @muted.value

// A browser allows sound only after a click or a key press, so this is made for the first note.
var audio: AudioContext? = none

pub fn toggle() { @muted.set(not @is_muted) }

pub fn chink() {
  for i, pitch in [2350.0, 3520.0, 2900.0] { note(pitch, pitch * 0.96, F64(i) * 0.025, 0.16) }
}

pub fn thud() { note(170.0, 110.0, 0.0, 0.25) }

pub fn plop() {
  for i, pitch in [130.0, 310.0, 240.0, 420.0] { note(pitch, pitch * 2.6, F64(i) * 0.08, 0.2) }
}

pub fn fanfare() {
  for i, pitch in [523.25, 659.25, 783.99, 1046.5] { note(pitch, pitch, F64(i) * 0.11, 0.9) }
}

fn note(first_pitch: F64, last_pitch: F64, delay: F64, seconds: F64) {
  if @is_muted { return }
  if @audio is none and window.supports("AudioContext") { @audio = AudioContext() }
  context = @audio else return
  start = context.current_time + delay
  tone = OscillatorNode(context)
  tone.frequency.set_value_at_time(first_pitch, start)
  tone.frequency.exponential_ramp_to_value_at_time(last_pitch, start + seconds)
  volume = GainNode(context)
  volume.gain.set_value_at_time(0.1, start)
  volume.gain.exponential_ramp_to_value_at_time(0.001, start + seconds)
  tone.connect(volume)
  volume.connect(context.destination)
  tone.start(start)
  tone.stop(start + seconds)
}
