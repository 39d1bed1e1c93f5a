// What the buttons and keys do to the game, and how your picks and the film follow it.
import ../colonies { Scouts }
import ../game { Move }
import ./current { Deal }
import ./film
import ./picks
import ./skipping

pub fn send_scouts(count: Scouts) { play(:scout(count, picks.ground)) }

pub fn launch() { play(:launch(picks.queens, picks.ground)) }

pub fn end_day() { play(:sleep) }

fn play(move: Move) {
  if not film.is_busy and current.add_move(move) { show_your_change() }
}

pub fn start_new_week() { start_week(current.random_deal()) }

// A link is followed before you've been told of a damaged save, so it mustn't replace one.
pub fn start_linked_week(deal: Deal) {
  if current.is_save_lost { current.show_unsaved(deal) } else { start_week(deal) }
}

fn start_week(deal: Deal) {
  current.replace_week(deal)
  show_your_change()
}

internal fn show_your_change() {
  picks.reset()
  film.start()
}

// Another tab has moved.
internal fn catch_up() {
  skipping.withdraw_question()
  picks.reset()
  film.skip_ahead()
}
