import json
import ./colonies { Colony, Queens, Scouts }
import ./flight { Lots }
import ./grounds { Ground }
import ./week { Day }

// A day's three moves in order, or else any move at all, which is usually out of turn.
type Step = whole_day(Scouts, Queens) | day_at(Scouts, Ground, Queens, Ground) | stray(SavedMove)

fn moves_of(steps: [Step]) -> List<SavedMove> {
  steps.flat_map(step => match step {
    :whole_day(scouts, queens) =>
      List<SavedMove>() + [:scout(scouts), :launch(queens), :launch(0), :sleep]
    :day_at(scouts, mark, queens, ground) => List<SavedMove>()
      + [:scout_at(scouts, mark), :scout(0), :launch_at(queens, ground), :launch(0), :sleep]
    :stray(move) => List<SavedMove>() + [move]
  })
}

test "a save that's written and read after each move gives the game that was played" (
  week: WeekNumber,
  steps: List<Step>,
  layout: Layout,
) {
  set_time_limit(120s)
  var save = Save(week, layout: layout, record: Record { played: 5, won: 2 })
  var game = Game(deal(week), layout: layout)
  for move in moves_of(steps) {
    before = copy game
    is_allowed = game.play(move.to_move(game.your_ground))
    expect save.add(move) == is_allowed
    save = json.decode<Save>(json.encode(save))
    expect save.replay() == game
    if is_allowed { expect save.replay_all_but_last() == before }
  }

  is_over = game.phase == :over
  scores = game.tallies.map(tally => if layout == :one_lawn { tally.nests } else { tally.points })
  has_won = is_over and scores[0] > 0 and scores[0] == scores.max()
  expect save.record
    == Record { played: if is_over { 6 } else { 5 }, won: if has_won { 3 } else { 2 } }

  // A save that has had the refused moves edited into it is the same game.
  expect Save { ..Save(week, layout: layout), moves: moves_of(steps) }.replay() == game
}

test "sitting out the week sends nobody, keeps what's been played, and counts once" (
  week: WeekNumber,
  steps: List<Step>,
  layout: Layout,
) {
  var save = Save(week, layout: layout)
  for move in moves_of(steps) { _ = save.add(move) }
  played = copy save.moves
  save.finish()
  expect save.replay().phase == :over and save.record.played == 1
  expect save.moves.starts_with(played)
  expect save.moves[played.size..].all(move => move is :scout(0) | :launch(0) | :sleep)

  finished = copy save
  save.finish()
  expect save == finished
}

test "in a week without grounds, a saved move to another ground is passed over" {
  text = `{"week":4242,"moves":[{"scout_at":[3,"patio"]},{"scout_at":[2,"lawn"]}]}`
  game = json.decode<Save>(text).replay()
  expect game.today == 0 and game.phase == :launching and game.scouts == [2, 2, 2, 1, 1, 0]
}

test "a save is written back just as it was read, with each move in its own shape" {
  text = `{"week":54,"moves":[{"scout_at":[3,"patio"]},{"launch":5},"sleep",`
    + `{"scout":1},{"launch_at":[2,"lawn"]}],`
    + `"record":{"played":9,"won":4},"draws_line":true,"layout":"three_grounds"}`
  expect json.encode(json.decode<Save>(text)) == text
}

test "a saved move that names no ground goes where your choice stands" {
  var save = Save(4242, layout: :three_grounds)
  expect save.add(:scout_at(0, :patio)) and save.add(:launch(5)) and save.add(:sleep)
  expect save.add(:scout(1))
  game = save.replay()
  expect game.diary[0].flight.grounds[0] == :patio and game.marks[0] == game.room.roomiest()
}

// A save or a link holds only a week's number and your moves. So any change to the deal, the rivals
// or the rules changes the games that people have saved or sent, and these tests say when.
test "a week's number deals what it always has" {
  expect deal(306).days[2] == Day {
    weather: :fine,
    gulls: 5,
    hints: [:sunny, :bright, :bright, :bright, :bright, :bright],
    lots: Lots { for_line: 27245429460410, for_birds: 118658530101072, for_sites: 212146155603530 },
  }

  expect deal(999_999).days[6] == Day {
    weather: :fine,
    gulls: 5,
    hints: [:sunny, :cloudy, :cloudy, :bright, :sunny, :bright],
    lots: Lots { for_line: 74092408760587, for_birds: 21893278546876, for_sites: 123373627124622 },
  }
}

fn totals_of_200_weeks(start: fn(WeekNumber) -> Save) -> List<Text> {
  games = List.filled_by(200, i => {
    steps = List.filled_by(7, day => Step.whole_day((i + day) % 4, i * day % 7))
    Save { ..start(i + 1), moves: moves_of(steps) }.replay()
  })

  expect games.all(game => game.phase == :over)
  Colony.all.map(colony => {
    tallies = games.map(game => game.tally(colony))
    scouts = games.sum(game => game.diary.sum(entry => entry.scouts[colony.seat()]))
    "{colony.title}: {scouts} scouts, {tallies.sum(it => it.eaten)} eaten, "
      + "{tallies.sum(it => it.stranded)} stranded, {tallies.sum(it => it.nests)} nests"
  })
}

test "two hundred saved weeks end as they always have" {
  expect totals_of_200_weeks(week => Save(week)) == [
    "You: 1866 scouts, 635 eaten, 946 stranded, 238 nests",
    "Kerb: 788 scouts, 1099 eaten, 323 stranded, 966 nests",
    "Compost: 734 scouts, 1039 eaten, 256 stranded, 1103 nests",
    "Rockery: 1160 scouts, 1073 eaten, 415 stranded, 843 nests",
    "Drain: 2058 scouts, 1125 eaten, 270 stranded, 998 nests",
    "Sundial: 864 scouts, 1049 eaten, 333 stranded, 1007 nests",
  ]
}

test "so do two hundred that were saved before the line was drawn by lot" {
  expect totals_of_200_weeks(week => json.decode<Save>("\{\"week\":{week}\}")) == [
    "You: 1866 scouts, 646 eaten, 944 stranded, 229 nests",
    "Kerb: 788 scouts, 1089 eaten, 323 stranded, 976 nests",
    "Compost: 734 scouts, 1031 eaten, 257 stranded, 1110 nests",
    "Rockery: 1160 scouts, 1074 eaten, 412 stranded, 845 nests",
    "Drain: 2058 scouts, 1130 eaten, 265 stranded, 998 nests",
    "Sundial: 864 scouts, 1050 eaten, 342 stranded, 997 nests",
  ]
}

test "so do two hundred with grounds" {
  games = List.filled_by(200, i => {
    steps = List.filled_by(7, day => {
      Step.day_at((i + day) % 4, Ground.all[i % 3], i * day % 7, Ground.all[(i + day) % 3])
    })

    Save { ..Save(i + 1, layout: :three_grounds), moves: moves_of(steps) }.replay()
  })

  expect games.all(game => game.phase == :over)
  totals = Colony.all.map(colony => {
    "{colony.title}: {games.sum(it => it.neighbor(colony).bluffs)} bluffs, "
      + "{games.sum(it => it.tally(colony).nests)} nests, "
      + "{games.sum(it => it.tally(colony).points)} points"
  })

  expect totals == [
    "You: 419 bluffs, 187 nests, 533 points",
    "Kerb: 73 bluffs, 732 nests, 2362 points",
    "Compost: 88 bluffs, 821 nests, 2692 points",
    "Rockery: 373 bluffs, 739 nests, 2060 points",
    "Drain: 544 bluffs, 866 nests, 2239 points",
    "Sundial: 90 bluffs, 715 nests, 2535 points",
  ]
}
