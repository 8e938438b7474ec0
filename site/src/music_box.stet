// The page's sounds. Each sandwich has a note, so every seating plays its own tune.
import storage
import ./rules/food { Food }
import ./rules/lunch { Turn }
import ./speaker { Speaker }

live setting = storage.slot("pudding-sound", true)
pub live is_on = @setting.value

pub fn set_on(wanted: Bool) { @setting.set(wanted) }

// The switch may be this tab's or another's.
task hush {
  run while not @is_on

  Speaker.drop_all()
}

pub fn bell() {
  for delay in [0.0, 0.15, 0.3] {
    for semitones in [19, 31, 34] { pluck(semitones, delay, loudness: 0.03) }
  }
}

// The note sounds as the plates arrive.
pub fn trade(taken: Turn) {
  match taken.outcome {
    :swapped(_) => pluck(note_of(taken.after.plates[taken.seat]), 1.1)
    :refused => pluck(-11, 0.7)
    :kept => pluck(-12, 0.7, loudness: 0.04)
  }
}

pub fn lullaby() {
  for beat, semitones in [12, 10, 7, 3, 2] { pluck(semitones, 0.3 + 0.45 * F64(beat)) }
}

// Semitones above concert A. They're a pentatonic scale, so any order sounds like a tune.
table note_of(served: Food) -> Int {
  :sandwich(:sardine)    => -2
  :sandwich(:cheese)     => 0
  :sandwich(:plum)       => 3
  :sandwich(:egg)        => 5
  :sandwich(:cress)      => 7
  :sandwich(:strawberry) => 10
  :pudding(_)            => 15
}

fn pluck(semitones: Int, delay_seconds: F64, loudness: F64 = 0.1) {
  if @is_on { Speaker.play(semitones, delay_seconds, loudness) }
}
