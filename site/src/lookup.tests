import ./game { Move }
import ./helpers { Plans, finished_game }
import ./week { WeekNumber, deal }

test "a colony's days add up to its plaque" (number: WeekNumber, plans: Plans) {
  game = finished_game(number, plans)
  for colony in Colony.all {
    days = List.filled_by(7, day => look_up(game, day).deeds[colony.seat()])
    tally = game.tally(colony)
    expect days.sum(it => it.flew) == 12 - tally.at_home
    expect days.sum(it => it.nests) == tally.nests
    expect days.count(it => it.is_bluff) == game.neighbor(colony).bluffs
    expect days.filter_map(it => it.points).sum()
      == if plans.layout == :three_grounds { tally.points } else { 0 }
  }
}

test "the pages of the days after Monday don't change with their secrets" (
  number: WeekNumber,
  other_number: WeekNumber,
) {
  var other_week = deal(number)
  for day in 1..7 {
    secrets = deal(other_number).days[day]
    other_week.days[day].weather = secrets.weather
    for seat in 1..6 { other_week.days[day].hints[seat] = secrets.hints[seat] }
  }

  // Rivals look ahead, so Monday's own page may differ, by what they did.
  var game = Game(deal(number), layout: :three_grounds)
  var other = Game(other_week, layout: :three_grounds)
  for move in [Move.scout(2, :lawn), :launch(5, :lawn), :sleep] {
    expect game.play(move) and other.play(move)
    if game.phase == :over or other.phase == :over { return }
    for day in 1..7 { expect look_up(game, day) == look_up(other, day) }
  }
}
