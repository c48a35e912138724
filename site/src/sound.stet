// Each aphid has a note, so a round that's kept is also a tune.
import browser
import ./settings

// A pentatonic scale, in which any order of notes sounds well. Pip has the root.
const notes = [392.0, 587.33, 493.88, 659.25, 440.0, 783.99, 329.63, 880.0]

// A browser allows sound only after a press, so this is made for the first note.
var audio: AudioContext? = none

pub fn milking(index: Int) { pluck(notes[index], notes[index], seconds: 0.9) }

pub fn spill() { pluck(190.0, 70.0, seconds: 0.35) }

pub fn footstep() { pluck(196.0, 196.0, seconds: 0.07, volume: 0.04) }

pub fn dusk() {
  for step, index in [0, 2, 1, 5] {
    pluck(notes[index], notes[index], seconds: 1.6, volume: 0.12, delay: 0.14 * F64(step))
  }
}

// A note that slides from one frequency to another as it dies away.
fn pluck(from: F64, to: F64, seconds: F64, volume: F64 = 0.2, delay: F64 = 0.0) {
  if not settings.has_sound { return }
  if @audio is none and window.supports("AudioContext") { @audio = AudioContext() }
  context = @audio else return
  start = context.current_time + delay
  tone = OscillatorNode(context, type: :triangle)
  tone.frequency.set_value_at_time(from, start)
  tone.frequency.exponential_ramp_to_value_at_time(to, start + seconds)
  loudness = GainNode(context)
  loudness.gain.set_value_at_time(0.0, start)
  loudness.gain.linear_ramp_to_value_at_time(volume, start + 0.008)
  loudness.gain.exponential_ramp_to_value_at_time(0.001, start + seconds)
  tone.connect(loudness)
  loudness.connect(context.destination)
  tone.start(start)
  tone.stop(start + seconds)
}
