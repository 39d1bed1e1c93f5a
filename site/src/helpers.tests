import ./colonies { Queens, Scouts }
import ./flight { Flight, Lots, Sky, fly }
import ./game { Game }
import ./grounds { Ground, Layout }
import ./week { WeekNumber, deal }

// The kind of garden, and how many scouts and queens you try to send where on each day.
pub data Plans {
  days: [(Scouts, Queens); 7],
  layout: Layout = :one_lawn,
  grounds: [(Ground, Ground); 7] = [(Ground.lawn, Ground.lawn); 7],
}

// The game as it stands after each day's flight. If a ground is full, your choice stays put.
pub fn evenings(number: WeekNumber, plans: Plans) -> List<Game> {
  var game = Game(deal(number), layout: plans.layout), seen = List<Game>()
  for day, (scouts, wanted) in plans.days {
    if game.phase == :over { break }
    (mark, ground) = plans.grounds[day]
    queens = min(wanted, game.tally(:you).at_home)
    expect game.play(:scout(scouts, mark)) or game.play(:scout(scouts, game.your_ground))
    expect game.play(:launch(queens, ground)) or game.play(:launch(queens, game.your_ground))
    seen.push(game)
    expect game.play(:sleep)
  }

  seen
}

pub fn finished_game(number: WeekNumber, plans: Plans) -> Game {
  var game = evenings(number, plans).last() else panic("every week has a Monday")
  expect game.play(:sleep)
  game
}

pub const stay_home = Plans { days: [(0, 0); 7], layout: :three_grounds }

// Three scouts and then all twelve queens, in a week with grounds.
pub fn all_on_monday(mark: Ground, ground: Ground) -> Plans {
  var plans = stay_home
  plans.days[0] = (3, 12)
  plans.grounds[0] = (mark, ground)
  plans
}

pub fn fly_to_lawn(launched: [Size], sky: Sky, lots: Lots) -> Flight {
  fly(launched, launched.map(_ => Ground.lawn), sky, lots)
}
