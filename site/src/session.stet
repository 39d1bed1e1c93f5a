// The page's state: the game that's being played, and the cards that you've picked up.
import storage
import ./colonies { Queens }
import ./game { Move }
import ./save { Save }
import ./week { WeekNumber, last_week_number }

var first_week = random_week()
live saved = storage.slot("game", Save { week: @first_week }, on.outside_change: @picked = 0)

pub live week_number = @saved.value.week
pub live game = @saved.value.replay()
pub live hand = @game.tally(:you).at_home

// How many queens you're about to launch.
pub var picked: Queens = 0

fn random_week() -> WeekNumber { 1 + Random.below(last_week_number) }

pub fn pick(count: Int) {
  if @game.phase == :launching { @picked = count.clamp(0, @hand) }
}

pub fn play(move: Move) {
  if @saved.change(it => it.add(move)) { @picked = 0 }
}

pub fn start_new_week() {
  @saved.set(Save { week: random_week() })
  @picked = 0
}
