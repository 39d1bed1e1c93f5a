import json
import ./colonies { Queens, Scouts }
import ./game { Phase }

// A day's three moves in order, or else any move at all, which is usually out of turn.
type Step = whole_day(Scouts, Queens) | stray(Move)

fn moves_of(steps: [Step]) -> List<Move> {
  steps.flat_map(step => match step {
    :whole_day(scouts, queens) =>
      List<Move>() + [:scout(scouts), :launch(queens), :launch(0), :sleep]
    :stray(move) => List<Move>() + [move]
  })
}

test "a save that's written and read after each move gives the game that was played" (
  week: WeekNumber,
  steps: List<Step>,
) {
  var save = Save { week, record: Record { played: 5, won: 2 } }, game = Game(deal(week))
  for move in moves_of(steps) {
    before = copy game
    is_allowed = game.play(move)
    expect save.add(move) == is_allowed
    save = json.decode<Save>(json.encode(save))
    expect save.replay() == game
    if is_allowed { expect save.replay_all_but_last() == before }
  }

  is_over = game.phase == :over
  most_nests = game.tallies.map(tally => tally.nests).max() else 0
  has_won = is_over and most_nests > 0 and game.tallies[0].nests == most_nests
  expect save.record
    == Record { played: if is_over { 6 } else { 5 }, won: if has_won { 3 } else { 2 } }

  // A save that has had the refused moves edited into it is the same game.
  expect Save { week, moves: moves_of(steps) }.replay() == game
}

test "sitting out the week sends nobody, keeps what's been played, and counts once" (
  week: WeekNumber,
  steps: List<Step>,
) {
  var save = Save { week }
  for move in moves_of(steps) { _ = save.add(move) }
  played = copy save.moves
  save.finish()
  expect save.replay().phase == :over and save.record.played == 1
  expect save.moves.starts_with(played)
  expect save.moves[played.size..].all(move => move is :scout(0) | :launch(0) | :sleep)

  finished = copy save
  save.finish()
  expect save == finished
}
