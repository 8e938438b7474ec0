// The page's sounds. Each sandwich has a note, so every seating plays its own tune.
import browser
import storage
import ./rules/food { Food }
import ./rules/lunch { Turn }

live setting = storage.slot("pudding-sound", true)
pub live is_on = @setting.value

// A browser allows sound only after a click or a key press, so this is made for the first note.
var audio: AudioContext? = none

pub fn set_on(wanted: Bool) { @setting.set(wanted) }

pub fn bell() {
  for delay in [0.0, 0.15, 0.3] {
    for semitones in [19, 31, 34] { pluck(semitones, delay, loudness: 0.03) }
  }
}

// The note sounds as the plates arrive.
pub fn trade(taken: Turn) {
  match taken.outcome {
    :swapped(_) => pluck(note_of(taken.after.plates[taken.seat]), 1.1)
    :refused => pluck(-11, 0.7)
    :kept => pluck(-12, 0.7, loudness: 0.04)
  }
}

pub fn lullaby() {
  for beat, semitones in [12, 10, 7, 3, 2] { pluck(semitones, 0.3 + 0.45 * F64(beat)) }
}

// Semitones above concert A. They're a pentatonic scale, so any order sounds like a tune.
table note_of(served: Food) -> Int {
  :sandwich(:sardine)    => -2
  :sandwich(:cheese)     => 0
  :sandwich(:plum)       => 3
  :sandwich(:egg)        => 5
  :sandwich(:cress)      => 7
  :sandwich(:strawberry) => 10
  :pudding(_)            => 15
}

fn pluck(semitones: Int, delay_seconds: F64, loudness: F64 = 0.1) {
  if not @is_on { return }
  if @audio is none and window.supports("AudioContext") { @audio = AudioContext() }
  context = @audio else return
  start = context.current_time + delay_seconds
  tone = OscillatorNode(context, frequency: 440.0 * (2.0).pow(F64(semitones) / 12.0))
  volume = GainNode(context)
  volume.gain.set_value_at_time(loudness, start)
  volume.gain.exponential_ramp_to_value_at_time(0.0005, start + 1.6)
  tone.connect(volume)
  volume.connect(context.destination)
  tone.start(start)
  tone.stop(start + 1.6)
}
