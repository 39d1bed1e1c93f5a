import ./colonies { Queens, Scouts }
import ./flight { Flight, Lots, Sky, fly }
import ./game { Game }
import ./grounds { Ground }
import ./week { WeekNumber, deal }

// How many scouts and queens you try to send on each day.
pub type Plans = [(Scouts, Queens); 7]

// The game as it stands after each day's flight.
pub fn evenings(number: WeekNumber, plans: Plans) -> List<Game> {
  var game = Game(deal(number)), seen = List<Game>()
  for (scouts, queens) in plans {
    if game.phase == :over { break }
    expect game.play(:scout(scouts))
    expect game.play(:launch(min(queens, game.tally(:you).at_home)))
    seen.push(game)
    expect game.play(:sleep)
  }

  seen
}

pub fn finished_game(number: WeekNumber, plans: Plans) -> Game {
  var game = evenings(number, plans).last() else panic("every week has a Monday")
  expect game.play(:sleep)
  game
}

pub fn fly_to_lawn(launched: [Size], sky: Sky, lots: Lots) -> Flight {
  fly(launched, launched.map(_ => Ground.lawn), sky, lots)
}
