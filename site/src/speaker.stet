// Where the music box's notes go. It's a port so that a test can listen.
import browser

pub port Speaker {
  play(semitones: Int, delay_seconds: F64, loudness: F64)

  // Ends every note for good, including those that are still to come.
  drop_all()
}

// Every note goes through `outlet`. A browser allows sound only after a click or a key press, so
// these are made for the first note.
var audio: AudioContext? = none
var outlet: GainNode? = none

pub data BrowserSpeaker {}

pub BrowserSpeaker is Speaker {
  fn play(self, semitones: Int, delay_seconds: F64, loudness: F64) {
    if speaker.audio is none and window.supports("AudioContext") { speaker.audio = AudioContext() }
    context = speaker.audio else return
    way_out = speaker.outlet else GainNode(context)
    way_out.connect(context.destination)
    speaker.outlet = way_out

    start = context.current_time + delay_seconds
    tone = OscillatorNode(context, frequency: 440.0 * (2.0).pow(F64(semitones) / 12.0))
    volume = GainNode(context)
    volume.gain.set_value_at_time(loudness, start)
    volume.gain.exponential_ramp_to_value_at_time(0.0005, start + 1.6)
    tone.connect(volume)
    volume.connect(way_out)
    tone.start(start)
    tone.stop(start + 1.6)
  }

  fn drop_all(self) {
    if speaker.outlet.take() is some(way_out) { way_out.disconnect() }
  }
}
