// The cards and the ground that you've picked for your next move. Neither is saved until you make
// it.
import ../colonies { Queens }
import ../grounds { Ground }
import ./current

// How many queens you're about to launch.
pub var queens: Queens = 0

// Where you're about to send scouts or queens.
var changed_ground: Ground? = none
pub live ground = @changed_ground else current.game.your_ground

pub fn set_queens(count: Int) {
  if current.game.phase == :launching { @queens = count.clamp(0, current.hand) }
}

pub fn set_ground(choice: Ground) {
  if current.game.phase is :scouting | :launching and current.game.room.on(choice) > 0 {
    @changed_ground = choice
  }
}

pub fn go_to_next_ground() {
  open = Ground.all.filter(it => current.game.room.on(it) > 0)
  first = open.first() else return
  set_ground(open.first_where(it => Int(it) > Int(@ground)) else first)
}

internal fn reset() {
  @queens = 0
  @changed_ground = none
}
