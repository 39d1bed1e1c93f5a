import ./helpers { Plans, all_on_monday, finished_game, stay_home }
import ./week { WeekNumber, deal }

// positions.tests tells the story of week 306.
fn week_306(wednesday: Int) -> Game {
  finished_game(306, Plans {
    days: [(2, 0), (0, 0), (2, wednesday), (0, 0), (0, 0), (0, 0), (0, 0)],
  })
}

expect verdict(week_306(12)) == "You, Compost and Drain share the garden"
expect reason_for_ending(week_306(12)) == "Every site is taken."
expect reason_for_ending(week_306(1)) == "The week is over."

expect reason_for_ending(finished_game(1, Plans {
  days: [(2, 0), (0, 0), (0, 0), (2, 12), (0, 0), (0, 0), (0, 0)],
})) == "Every queen has flown."

expect verdict(Game(deal(306))) == "Nobody founded a nest"

test "the verdict names whoever is alone at the top" (number: WeekNumber, plans: Plans) {
  game = finished_game(number, plans)
  order = ranked(game)
  scores = game.tallies.map(it => if plans.layout == :one_lawn { it.nests } else { it.points })
  in_order = order.map(colony => scores[colony.seat()])
  expect in_order.reversed() == scores.sorted()
  if in_order[0] == in_order[1] { return }
  expect verdict(game)
    == if order[0] == :you { "The garden is yours!" } else { "{order[0].title} takes the garden" }
}

test "with grounds, the most points wins, and not the most nests" {
  game = finished_game(4242, all_on_monday(:lawn, :lawn))
  expect ranked(game) == [:drain, :you, :kerb, :compost, :rockery, :sundial]
  expect winners(game) == [:drain] and winners(finished_game(2232, stay_home)) == [:kerb]
}
