// Plays hundreds of weeks, to check that the game rewards what it says it does.
import ./game { Game }
import ./week { deal }

const weeks = 300

// When a player launches every queen.
type Plan = stay_home | on_day(Int) | on_good_forecast | on_busy_pavement

fn play_week(number: Int, plan: Plan) -> Game {
  var game = Game(deal(number))
  while game.phase != :over {
    expect game.play(:scout(0, :lawn))
    queens = if is_time(plan, game) { game.tally(:you).at_home } else { 0 }
    expect game.play(:launch(queens, :lawn)) and game.play(:sleep)
  }

  game
}

fn is_time(plan: Plan, game: Game) -> Bool {
  match plan {
    :stay_home => false
    :on_day(day) => game.today == day
    :on_good_forecast => game.your_forecast()[game.today].hint.percent_fine >= 70
    :on_busy_pavement => game.scouts.sum() >= 7
  }
}

fn total_nests(plan: fn(Int) -> Plan) -> Int {
  List.filled_by(weeks, i => play_week(i + 1, plan(i + 1)).tally(:you).nests).sum()
}

// The day on which the most rival queens fly if you stay out of it.
fn busiest_day(number: Int) -> Int {
  crowds = play_week(number, :stay_home).diary.map(entry => entry.flight.launched.sum())
  crowds.find(crowds.max() else 0) else 0
}

test "flying with the crowd beats flying a day early, a day late, or on any fixed day" {
  with_crowd = total_nests(number => :on_day(busiest_day(number)))
  expect with_crowd > 2 * total_nests(number => :on_day(busiest_day(number) - 1))
  expect with_crowd > 2 * total_nests(number => :on_day(busiest_day(number) + 1))
  for day in 0..7 { expect with_crowd > 2 * total_nests(_ => :on_day(day)) }
}

test "reading the scouts beats trusting your own forecast" {
  expect 4 * total_nests(_ => :on_busy_pavement) > 5 * total_nests(_ => :on_good_forecast)
}

test "the big day can be any day, and no day has a third of them" {
  days = List.filled_by(weeks, i => busiest_day(i + 1))
  for day in 0..7 { expect 0 < days.count(it => it == day) < weeks / 3 }
}

test "your scouts draw rivals into the air" {
  launched_after = [0, 3].map(scouts => {
    List
      .filled_by(weeks, i => {
        var game = Game(deal(i + 1))
        expect game.play(:scout(scouts, :lawn)) and game.play(:launch(0, :lawn))
        game.diary[0].flight.launched.sum()
      })
      .sum()
  })

  expect launched_after[1] > 2 * launched_after[0]
}
