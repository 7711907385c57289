// A few quiet sounds: a note for each white patch, and a hawk's cry.
import browser
import storage
import ./rules/hawk { Verdict }

live setting = storage.slot("sound", true)
pub live is_on = @setting.value

pub fn toggle() { @setting.set(not @is_on) }

// A browser allows sound only after a click or a key press, so this is made for the first note.
var audio: AudioContext? = none

// A tone that slides between two pitches, in hertz, as it dies away. Its times are in seconds.
fn tone(shape: OscillatorType, from: F64, to: F64, length: F64, loudness: F64, delay: F64 = 0.0) {
  if not @is_on { return }
  if @audio is none and window.supports("AudioContext") {
    // A browser may refuse, and a panic here would stop the clock that plays the notes.
    @audio = AudioContext() catch _ { return }
  }

  context = @audio else return
  start = context.current_time + delay
  wave = OscillatorNode(context, type: shape)
  wave.frequency.set_value_at_time(from, start)
  wave.frequency.exponential_ramp_to_value_at_time(to, start + length)
  volume = GainNode(context, gain: 0.0)
  volume.gain.set_value_at_time(0.0, start)
  volume.gain.linear_ramp_to_value_at_time(loudness, start + 0.02)
  volume.gain.exponential_ramp_to_value_at_time(0.0005, start + length)
  wave.connect(volume)
  volume.connect(context.destination)
  wave.start(start)
  wave.stop(start + length)
}

// The notes climb a pentatonic scale in overlapping runs of four, as the coat whitens.
pub fn patch_turned(patch: Int) {
  step = patch / 4 + patch % 4
  semitones = step / 5 * 12 + [0, 2, 4, 7, 9][step % 5]
  pitch = 294.0 * (F64(semitones) / 12.0).exp2()
  tone(:sine, pitch, pitch, 0.9, 0.07)
}

// The nearer the hawk came, the louder it cries and the harder her heart beats.
pub fn hawk_passed(verdict: Verdict) {
  (loudness, heartbeats) = match verdict {
    :unseen => (0.015, 0)
    :second_look => (0.03, 2)
    :dive => (0.06, 5)
  }

  tone(:triangle, 2700.0, 1700.0, 1.2, loudness)
  tone(:triangle, 2760.0, 1730.0, 1.2, loudness)
  for beat in 0..heartbeats {
    for lag in [0.3, 0.45] {
      tone(:sine, 95.0, 50.0, 0.16, 0.25, delay: F64(beat) * 0.48 + lag)
    }
  }
}
