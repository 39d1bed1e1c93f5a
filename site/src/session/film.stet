// How far the last move has played out. A move is saved as soon as it's made, and what follows on
// the canvas is only a film of it.
import ../swarm { Swarm }
import ./current

// By this many seconds, any move has played out.
pub const long_ago = 60.0

// The seconds since the last move.
pub var elapsed = long_ago

// Whether that move was made with reduced motion. It takes as long to play out, but is only heard.
var is_still = false

pub live swarm = Swarm(current.game)

live running_time = match current.game.phase {
  :scouting | :launching => 0.7
  :evening => @swarm.seconds()
  :over => 1.5
}

live is_playing_out = @elapsed < @running_time
pub live is_flight_audible = @is_playing_out and current.game.phase == :evening
pub live is_flying = @is_flight_audible and not @is_still

// No move is taken while you're watching one, or for half a second if there's nothing to watch. So
// the second half of a double click can't make the next choice for you.
pub live is_busy = if @is_still { @elapsed < 0.5 } else { @is_playing_out }

// The scores wait for the queens to land.
pub live shown_game = if @is_flying { current.game_before_last_move() } else { current.game }

task play_out {
  run while @is_playing_out

  var last_frame = await Window.next_frame()
  loop {
    now = await Window.next_frame()

    // A hidden tab gets no frames, so a long gap counts as a short one.
    @elapsed += min(now - last_frame, 250.0) / 1000.0
    last_frame = now
  }
}

internal fn start() {
  @elapsed = 0.0
  @is_still = wants_stillness()
}

pub fn skip_ahead() { @elapsed = long_ago }

pub fn wants_stillness() -> Bool { Window.matches_media("(prefers-reduced-motion: reduce)") }
