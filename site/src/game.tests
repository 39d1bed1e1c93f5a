import ./flight { Lots, Weather }
import ./helpers { Plans, finished_game }
import ./week { Day, Hint, WeekNumber, deal }

// A week in which every day is the same, and everyone has the same hint.
fn steady_week(weather: Weather, hint: Hint) -> Week {
  lots = Lots { for_line: 0, for_birds: 0, for_sites: 0 }
  Week { number: 1, days: [Day { weather, gulls: 4, hints: [hint; 6], lots }; 7] }
}

fn play_day(edit game: Game, scouts: Scouts, queens: Queens) {
  expect game.play(:scout(scouts)) and game.play(:launch(queens)) and game.play(:sleep)
}

test "when everyone flies, the gulls take their twelve and the garden fills" {
  var game = Game(steady_week(:fine, :sunny))
  play_day(edit game, 3, 12)
  expect game.tallies.map(tally => tally.at_home) == [0, 0, 0, 1, 0, 0]
  expect game.tallies.sum(tally => tally.eaten) == 12
  expect game.tallies.all(tally => 6 <= tally.nests <= 7) and game.free_sites() == 0
  expect game.phase == :over
}

test "a week that nobody trusts runs to Sunday" {
  var game = Game(steady_week(:rain, :stormy))
  for _ in 0..7 {
    expect game.revealed_week() is none
    play_day(edit game, 0, 0)
  }

  expect game.revealed_week() is not none
  expect game.tally(:you) == Tally {} and game.tally(:kerb) == Tally { at_home: 0, stranded: 12 }
}

test "moves out of turn, and queens that you don't have, are refused" {
  var game = Game(steady_week(:rain, :stormy))
  expect not game.play(:launch(1)) and not game.play(:sleep)
  play_day(edit game, 0, 5)
  expect game.play(:scout(0)) and not game.play(:scout(3))
  expect not game.play(:launch(8)) and game.play(:launch(7))
}

test "scouts are a bluff only if others fly and too few queens follow them" {
  for (hint, queens, bluffs) in [(Hint.sunny, 2, 1), (Hint.sunny, 3, 0), (Hint.stormy, 0, 0)] {
    var game = Game(steady_week(:rain, hint))
    play_day(edit game, 3, queens)
    expect game.neighbor(:you).bluffs == bluffs
  }
}

test "what you launch changes nothing that the rivals launch" (number: WeekNumber, yours: Queens) {
  var game = Game(deal(number))
  expect game.play(:scout(2))
  var other = copy game
  expect game.play(:launch(0)) and other.play(:launch(yours))
  expect game.diary[0].flight.launched[1..] == other.diary[0].flight.launched[1..]
}

test "the tallies add up the diary" (number: WeekNumber, plans: Plans) {
  game = finished_game(number, plans)
  expect game.phase == :over
  for seat, tally in game.tallies {
    expect tally.eaten == game.diary.sum(entry => entry.flight.eaten[seat])
    expect tally.stranded == game.diary.sum(entry => entry.flight.stranded[seat])
    expect tally.nests == game.diary.sum(entry => entry.flight.settled[seat])
  }
}
