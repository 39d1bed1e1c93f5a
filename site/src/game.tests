import ./flight { Lots, Weather }
import ./helpers { Plans, all_on_monday, evenings, finished_game, stay_home }
import ./week { Day, Hint, WeekNumber, deal }

// A week in which every day is the same, and everyone has the same hint.
fn steady_week(weather: Weather, hint: Hint) -> Week {
  lots = Lots { for_line: 0, for_birds: 0, for_sites: 0 }
  Week { number: 1, days: [Day { weather, gulls: 4, hints: [hint; 6], lots }; 7] }
}

fn play_day(edit game: Game, scouts: Scouts, queens: Queens) {
  expect game.play(:scout(scouts, :lawn))
    and game.play(:launch(queens, :lawn))
    and game.play(:sleep)
}

test "when everyone flies, the gulls take their twelve and the garden fills" {
  var game = Game(steady_week(:fine, :sunny))
  play_day(edit game, 3, 12)
  expect game.tallies.map(tally => tally.at_home) == [0, 0, 0, 1, 0, 0]
  expect game.tallies.sum(tally => tally.eaten) == 12
  expect game.tallies.all(tally => 6 <= tally.nests <= 7) and game.free_sites() == 0
  expect game.phase == :over
}

test "a week that nobody trusts runs to Sunday" {
  var game = Game(steady_week(:rain, :stormy))
  for _ in 0..7 {
    expect game.revealed_week() is none
    play_day(edit game, 0, 0)
  }

  expect game.revealed_week() is not none
  expect game.tally(:you) == Tally {} and game.tally(:kerb) == Tally { at_home: 0, stranded: 12 }
}

test "moves out of turn, and queens that you don't have, are refused" {
  var game = Game(steady_week(:rain, :stormy))
  expect not game.play(:launch(1, :lawn)) and not game.play(:sleep)
  play_day(edit game, 0, 5)
  expect game.play(:scout(0, :lawn)) and not game.play(:scout(3, :lawn))
  expect not game.play(:launch(8, :lawn)) and game.play(:launch(7, :lawn))
}

test "scouts are a bluff only if others fly and too few queens follow them" {
  for (hint, queens, bluffs) in [(Hint.sunny, 2, 1), (Hint.sunny, 3, 0), (Hint.stormy, 0, 0)] {
    var game = Game(steady_week(:rain, hint))
    play_day(edit game, 3, queens)
    expect game.neighbor(:you).bluffs == bluffs
  }
}

test "what you launch changes nothing that the rivals launch" (number: WeekNumber, yours: Queens) {
  var game = Game(deal(number))
  expect game.play(:scout(2, :lawn))
  var other = copy game
  expect game.play(:launch(0, :lawn)) and other.play(:launch(yours, :lawn))
  expect game.diary[0].flight.launched[1..] == other.diary[0].flight.launched[1..]
}

test "the tallies add up the diary" (number: WeekNumber, plans: Plans) {
  game = finished_game(number, plans)
  expect game.phase == :over
  for seat, tally in game.tallies {
    expect tally.eaten == game.diary.sum(entry => entry.flight.eaten[seat])
    expect tally.stranded == game.diary.sum(entry => entry.flight.stranded[seat])
    expect tally.nests == game.diary.sum(entry => entry.flight.settled[seat])
  }
}

fn nests(game: Game) -> List<Size> { game.tallies.map(tally => tally.nests) }

fn points(game: Game) -> List<Size> { game.tallies.map(tally => tally.points) }

fn bluffers(entry: Entry) -> List<Colony> { Colony.all.filter(colony => entry.is_bluff(colony)) }

test "in week 4242, your scouts on the Flowerbed drive Rockery and Drain to the Lawn" {
  days = evenings(4242, all_on_monday(:flowerbed, :flowerbed))
  monday = days[0].diary[0]
  expect monday.scouts == [3, 2, 2, 1, 1, 0]
  expect monday.marks == [:flowerbed, :patio, :patio, :flowerbed, :flowerbed, none]
  expect monday.flight.launched == [12, 11, 12, 5, 9, 0]
  expect monday.flight.grounds[..5] == [:flowerbed, :patio, :patio, :lawn, :lawn]
  expect bluffers(monday) == [:rockery, :drain]
  expect monday.flight.eaten == [3, 3, 4, 2, 3, 0] and monday.flight.stranded == [0, 4, 4, 0, 0, 0]
  expect nests(days[0]) == [9, 4, 4, 3, 6, 0] and points(days[0]) == [27, 16, 16, 6, 12, 0]
  expect days[0].room == Sites { lawn: 11, flowerbed: 3 }

  expect deal(4242).days[5].hints[5] == :sunny
  expect days[5].scouts[5] == 3 and days[5].marks[5] == :lawn
  expect points(days[days.size - 1]) == [27, 16, 16, 9, 12, 0]
}

test "and on the Lawn, they leave the Flowerbed to them" {
  days = evenings(4242, all_on_monday(:lawn, :lawn))
  monday = days[0].diary[0]
  expect monday.flight.grounds[3..5] == [:flowerbed, :flowerbed] and bluffers(monday) == []
  expect points(days[0]) == [18, 16, 16, 9, 18, 0]
  expect days.size == 6
  expect nests(days[5]) == [9, 4, 4, 5, 7, 2] and points(days[5]) == [18, 16, 16, 15, 20, 4]
}

test "in week 1410, queens are stranded on two grounds while the Lawn has room" {
  game = evenings(1410, all_on_monday(:flowerbed, :lawn))[0]
  flight = game.diary[0].flight
  expect game.diary[0].is_bluff(:you)
  expect flight.grounds[1..3] == [:flowerbed, :flowerbed] and flight.grounds[5] == :patio
  expect flight.settled[1..3] == [6, 6] and flight.stranded == [0, 3, 3, 0, 0, 1]
  expect points(game) == [18, 18, 18, 14, 0, 32] and game.room == Sites { lawn: 4 }
}

test "in week 2232, the rivals choose their grounds while you stay home" {
  days = evenings(2232, stay_home)
  game = days[6]
  (wednesday, friday, sunday) = (game.diary[2], game.diary[4], game.diary[6])
  expect wednesday.marks[2] is none
  expect wednesday.flight.launched[2] == 9 and wednesday.flight.grounds[2] == :flowerbed
  expect friday.flight.sky.weather == :rain and friday.flight.stranded[1] == 2
  expect days[4].room == days[3].room

  expect days[5].neighbor(:rockery).bluffs == 3 and days[5].room.patio == 3
  expect sunday.scouts[3] == 3 and sunday.marks[3..5] == [:patio, :lawn]
  expect sunday.flight.launched[4] == 3 and sunday.flight.grounds[4] == :patio
  expect nests(game) == [0, 5, 4, 4, 6, 3] and points(game) == [0, 20, 12, 13, 19, 6]
  expect game.room == Sites { lawn: 17, patio: 1 }
}

test "a full ground is refused, and your choice starts on the roomiest and carries over" {
  var game = copy evenings(4242, all_on_monday(:flowerbed, :flowerbed))[0]
  expect game.play(:sleep) and game.your_ground == :lawn
  expect not game.play(:scout(1, :patio)) and game.play(:scout(0, :flowerbed))
  expect game.marks[0] is none and game.your_ground == :flowerbed
  expect not game.play(:launch(0, :patio)) and game.play(:launch(0, game.your_ground))
  expect game.diary[1].flight.grounds[0] == :flowerbed
}

test "leaving your scouts' ground is a bluff only if others fly, and never a second one" {
  for (hint, scouts, queens, bluffs) in [
    (Hint.sunny, 3, 12, 1),
    (Hint.sunny, 3, 1, 1),
    (Hint.sunny, 0, 12, 0),
    (Hint.stormy, 3, 12, 0),
  ] {
    var game = Game(steady_week(:rain, hint), layout: :three_grounds)
    expect game.play(:scout(scouts, :patio)) and game.play(:launch(queens, :lawn))
    expect game.neighbor(:you).bluffs == bluffs
  }
}

test "rivals' grounds owe nothing to your launch, or to a choice that you sent no scouts to" (
  number: WeekNumber,
  yours: Queens,
  first: Ground,
  second: Ground,
) {
  var game = Game(deal(number), layout: :three_grounds)
  var other = copy game
  expect game.play(:scout(0, :lawn)) and game.play(:launch(0, :lawn))
  expect other.play(:scout(0, first)) and other.play(:launch(yours, second))
  expect game.diary[0].flight.grounds[1..] == other.diary[0].flight.grounds[1..]
}
