// A game is saved as its week's number and your moves, and everything else is worked out again.
import json { Json }
import ./game { Game }
import ./grounds { Layout }
import ./saved_move { SavedMove, skipped_day }
import ./standings { winners }
import ./week { WeekNumber, day_count, deal }

// How you've done in all the weeks that you've finished.
pub data Record { played: Size = 0, won: Size = 0 }

// A week that an earlier version began has no `draws_line`. Its colonies go on lining up by seat,
// or the days that it has already flown would come out differently. One from before the grounds has
// no `layout`, and keeps its one lawn.
pub data Save {
  week: WeekNumber,
  moves: List<SavedMove> = [],
  record: Record = Record {},
  draws_line: Bool = false,
  layout: Layout = :one_lawn,
}

pub Save is Json

pub fn Save.new(week: WeekNumber, layout: Layout = :one_lawn, record: Record = Record {}) -> Save {
  Save { week, record, draws_line: true, layout }
}

// A move that's out of turn can only come from a save that was edited, and is passed over.
pub fn Save.replay(self) -> Game {
  claim result.has_usual_weather() and result.layout == @layout
  claim never panics except [week.deal_hint]
  claim terminates

  var week = deal(@week)
  if not @draws_line {
    for edit day in week.days { day.lots.for_line = 0 }
  }

  var game = Game(week, layout: @layout)
  for move in @moves { _ = game.play(move.to_move(game.your_ground)) }
  game
}

// The game as it stood before the last move.
pub fn Save.replay_all_but_last(self) -> Game {
  Save { ..self, moves: @moves[..max(0, @moves.size - 1)] }.replay()
}

// Returns false if the move isn't allowed now.
pub fn Save.add(edit self, move: SavedMove) -> Bool {
  spec before = (old self).replay()
  claim result == match move {
    :scout(_) => before.phase == :scouting
    :launch(count) => before.phase == :launching and count <= before.tally(:you).at_home
    :sleep => before.phase == :evening
    :scout_at(_, ground) => before.phase == :scouting and before.room.on(ground) > 0
    :launch_at(count, ground) => before.phase == :launching
      and count <= before.tally(:you).at_home
      and before.room.on(ground) > 0
  }

  claim if result {
    identical(self, Save { ..old self, moves: old @moves + [move], record: @record })
  } else {
    identical(self, old self)
  }

  // Only the night that ends a week counts it as played, and as won if you're among the winners.
  spec ends_week = result and move == :sleep and before.is_last_day()
  claim @record.played == old @record.played + if ends_week { 1 } else { 0 }
  claim @record.won == old @record.won + if ends_week and winners(before).has(:you) { 1 } else { 0 }

  var game = @replay()
  if not game.play(move.to_move(game.your_ground)) { return false }
  @moves.push(move)
  if game.phase == :over {
    @record.played += 1
    if winners(game).has(:you) { @record.won += 1 }
  }

  true
}

// Sits out the rest of the week, sending nobody. Its moves have the older shape, which names no
// ground, and those that aren't needed are out of turn.
pub fn Save.finish(edit self) {
  claim terminates

  for _ in 0..day_count {
    for move in skipped_day { _ = @add(move) }
  }
}
