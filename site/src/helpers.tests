import ./colonies { Queens, Scouts }
import ./game { Game }
import ./week { WeekNumber, deal }

// How many scouts and queens you try to send on each day.
pub type Plans = [(Scouts, Queens); 7]

pub fn finished_game(number: WeekNumber, plans: Plans) -> Game {
  var game = Game(deal(number))
  for (scouts, queens) in plans {
    if game.phase == :over { break }
    expect game.play(:scout(scouts))
    expect game.play(:launch(min(queens, game.tally(:you).at_home)))
    expect game.play(:sleep)
  }

  game
}
