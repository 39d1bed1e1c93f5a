// Who has won, and how to say so.
import ./colonies { Colony }
import ./game { Game }
import ./report { names }
import ./week { day_count }

// The most points wins. A tie is shared, and nobody wins without a nest.
pub fn winners(game: Game) -> List<Colony> {
  claim every colony: Colony {
    result.has(colony)
      == (game.tally(colony).nests > 0
        and every other: Colony { game.tally(other).points <= game.tally(colony).points })
  }

  Colony.all.filter(colony => game.tally(colony).nests > 0 and ahead_of(game, colony) == 0)
}

fn ahead_of(game: Game, colony: Colony) -> Int {
  Colony.all.count(other => game.tally(other).points > game.tally(colony).points)
}

pub fn ranked(game: Game) -> List<Colony> {
  claim is_permutation(result, Colony.all)
  claim every i in 1..result.size {
    game.tally(result[i - 1]).points >= game.tally(result[i]).points
  }

  Colony.all.sorted_by(colony => -Int(game.tally(colony).points))
}

pub fn verdict(game: Game) -> Text {
  match winners(game) {
    [] => "Nobody founded a nest"
    [:you] => "The garden is yours!"
    [rival] => "{rival.title} takes the garden"
    else => "{names(winners(game))} share the garden"
  }
}

pub fn reason_for_ending(game: Game) -> Str {
  if game.free_sites() == 0 { return "Every site is taken." }
  if game.today == day_count - 1 { "The week is over." } else { "Every queen has flown." }
}
