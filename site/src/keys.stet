// Playing from the keyboard.
import widgets/shortcuts { Command }
import ./colonies { Scouts, hand_size }
import ./session/film
import ./session/picks
import ./session/turns

pub type Order = next_ground | scout(Scouts) | more | fewer | all_in | launch | go_on

// As a constant, this would stop the prover from proving the claim in app.stet.
pub fn commands() -> List<Command<Order>> {
  [
    Command { id: :next_ground, label: "Change ground", keys: "g" },
    Command { id: :scout(0), label: "Send no scouts", keys: "0" },
    Command { id: :scout(1), label: "Send one scout", keys: "1" },
    Command { id: :scout(2), label: "Send two scouts", keys: "2" },
    Command { id: :scout(3), label: "Send three scouts", keys: "3" },
    Command { id: :more, label: "Pick up a queen", keys: "right" },
    Command { id: :fewer, label: "Put one down", keys: "left" },
    Command { id: :all_in, label: "Pick up all of them", keys: "a" },
    Command { id: :launch, label: "Launch, or stay home", keys: "l" },
    Command { id: :go_on, label: "Skip ahead, or go on", keys: "n" },
  ]
}

// The session ignores an order that's out of turn. Only the arrows repeat, since any other key
// that's held would go on to act on a screen that you haven't read.
pub fn obey(order: Order, is_repeat: Bool) {
  if is_repeat and order is not :more | :fewer { return }
  match order {
    :next_ground => picks.go_to_next_ground()
    :scout(count) => turns.send_scouts(count)
    :more => picks.set_queens(picks.queens + 1)
    :fewer => picks.set_queens(picks.queens - 1)
    :all_in => picks.set_queens(hand_size)
    :launch => turns.launch()
    :go_on => if film.is_flying { film.skip_ahead() } else { turns.end_day() }
  }
}
