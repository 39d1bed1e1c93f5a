// A note for each queen as she meets her fate. It's silent until someone turns it on.
import ./session/film
import ./speaker { Speaker }
import ./swarm { Flyer }

// Each colony has its own note of a pentatonic scale, so any mix of landings is in tune.
const notes = [523.25, 587.33, 659.25, 783.99, 880.0, 1046.5]

pub var is_on = false

pub fn toggle() {
  @is_on = not @is_on
  if @is_on { Speaker.chirp(:sine, notes[0], notes[0], 0.5) }
}

// This stops as soon as a flight is skipped or another move is made, so the rest of its notes don't
// all come at once.
task follow_flight {
  run while @is_on and film.is_flight_audible

  var heard_until = film.elapsed
  loop {
    _ = await Window.next_frame()
    for flyer in film.swarm.flyers {
      if heard_until < flyer.ends_at <= film.elapsed { announce(flyer) }
    }

    heard_until = film.elapsed
  }
}

fn announce(flyer: Flyer) {
  note = notes[flyer.colony.seat()]
  match flyer.fate {
    :settled(_) => Speaker.chirp(:sine, note, note, 0.5)
    :eaten(_) => Speaker.chirp(:triangle, 1500.0, 700.0, 0.18)
    :stranded => Speaker.chirp(:sine, 220.0, 110.0, 0.15)
  }
}
