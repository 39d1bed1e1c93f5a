// A note for each queen as she meets her fate. It's silent until someone turns it on.
import browser
import ./session
import ./swarm { Flyer }

// Each colony has its own note of a pentatonic scale, so any mix of landings is in tune.
const notes = [523.25, 587.33, 659.25, 783.99, 880.0, 1046.5]

pub var is_on = false

// A browser allows sound only after a click, so this is made when the sound is first turned on.
var audio: AudioContext? = none

pub fn toggle() {
  if @audio is none and window.supports("AudioContext") { @audio = AudioContext() }
  @is_on = not @is_on
  if @is_on { chirp(:sine, notes[0], notes[0], 0.5) }
}

// This stops as soon as a flight is skipped, so the rest of its notes don't all come at once.
task follow_flight {
  run while @is_on and session.is_flying

  var heard_until = session.elapsed
  loop {
    _ = await Window.next_frame()
    for flyer in session.swarm.flyers {
      if heard_until < flyer.ends_at <= session.elapsed { announce(flyer) }
    }

    heard_until = session.elapsed
  }
}

fn announce(flyer: Flyer) {
  note = notes[flyer.colony.seat()]
  match flyer.fate {
    :settled(_) => chirp(:sine, note, note, 0.5)
    :eaten(_) => chirp(:triangle, 1500.0, 700.0, 0.18)
    :stranded => chirp(:sine, 220.0, 110.0, 0.15)
  }
}

fn chirp(wave: OscillatorType, from_pitch: F64, to_pitch: F64, seconds: F64) {
  context = @audio else return
  (start, end) = (context.current_time, context.current_time + seconds)
  tone = OscillatorNode(context, type: wave)
  tone.frequency.set_value_at_time(from_pitch, start)
  tone.frequency.exponential_ramp_to_value_at_time(to_pitch, end)
  volume = GainNode(context)
  volume.gain.set_value_at_time(0.0, start)
  volume.gain.linear_ramp_to_value_at_time(0.08, start + 0.01)
  volume.gain.exponential_ramp_to_value_at_time(0.001, end)
  tone.connect(volume)
  volume.connect(context.destination)
  tone.start(start)
  tone.stop(end)
}
