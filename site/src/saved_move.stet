// A move as a save holds it. Nothing but a save deals with these shapes.
import json { Json }
import ./colonies { Queens, Scouts }
import ./game { Move }
import ./grounds { Ground, Layout }

// `scout` and `launch` are from before there were grounds, and leave your choice of one where it
// stands. They're still written by every week without grounds, and by "Skip the rest" in any week.
pub type SavedMove =
  | scout(Scouts)
  | launch(Queens)
  | sleep
  | scout_at(Scouts, Ground)
  | launch_at(Queens, Ground)

pub SavedMove is Json

// What "Skip the rest" saves for each day.
pub const skipped_day = [SavedMove.scout(0), :launch(0), :sleep]

pub fn SavedMove.new(move: Move, layout: Layout) -> SavedMove {
  // It reads back as the move that you made. On one lawn, your choice is always the lawn.
  claim if layout == :three_grounds {
    every ground: Ground { result.to_move(ground) == move }
  }

  claim if move is :scout(_, :lawn) | :launch(_, :lawn) | :sleep { result.to_move(:lawn) == move }

  match move {
    :scout(count, ground) if layout.has_grounds => :scout_at(count, ground)
    :launch(count, ground) if layout.has_grounds => :launch_at(count, ground)
    :scout(count, _) => :scout(count)
    :launch(count, _) => :launch(count)
    :sleep => :sleep
  }
}

pub fn SavedMove.to_move(self, your_ground: Ground) -> Move {
  spec chosen = if self is :scout_at(_, named) | :launch_at(_, named) { named } else { your_ground }
  claim if self is :scout(count) | :scout_at(count, _) { result == :scout(count, chosen) }
  claim if self is :launch(count) | :launch_at(count, _) { result == :launch(count, chosen) }
  claim if self is :sleep { result == :sleep }

  match self {
    :scout(count) => :scout(count, your_ground)
    :launch(count) => :launch(count, your_ground)
    :sleep => :sleep
    :scout_at(count, ground) => :scout(count, ground)
    :launch_at(count, ground) => :launch(count, ground)
  }
}
