// Plays a note. It's a port so that a test can listen in.
import browser

pub port Speaker {
  chirp(wave: OscillatorType, from_pitch: F64, to_pitch: F64, seconds: F64)
}

// A browser allows sound only after a click, so this is made for the note that Sound's button
// plays.
var audio: AudioContext? = none

fn audio_context() -> AudioContext? {
  if @audio is none and window.supports("AudioContext") { @audio = AudioContext() }
  @audio
}

pub data WebAudio {}

pub WebAudio is Speaker {
  fn chirp(self, wave: OscillatorType, from_pitch: F64, to_pitch: F64, seconds: F64) {
    context = audio_context() else return
    (start, end) = (context.current_time, context.current_time + seconds)
    tone = OscillatorNode(context, type: wave)
    tone.frequency.set_value_at_time(from_pitch, start)
    tone.frequency.exponential_ramp_to_value_at_time(to_pitch, end)
    volume = GainNode(context)
    volume.gain.set_value_at_time(0.0, start)
    volume.gain.linear_ramp_to_value_at_time(0.08, start + 0.01)
    volume.gain.exponential_ramp_to_value_at_time(0.001, end)
    tone.connect(volume)
    volume.connect(context.destination)
    tone.start(start)
    tone.stop(end)
  }
}
