// The game that you're playing, as it's saved in the browser and shared by all your tabs. Only this
// file changes the save, and only this folder can ask it to.
import storage
import ../game { Game, Move }
import ../grounds { Layout }
import ../save { Save }
import ../saved_move { SavedMove }
import ../week { WeekNumber, last_week_number }
import ./turns

// Which week to play.
pub data Deal { week: WeekNumber, layout: Layout }

internal fn random_deal() -> Deal {
  Deal { week: 1 + Random.below(last_week_number), layout: :three_grounds }
}

// This is the week on show while there's no save that can be read.
var unsaved_deal = random_deal()

live saved = storage.slot(
  "game",
  Save(@unsaved_deal.week, layout: @unsaved_deal.layout),
  on.outside_change: turns.catch_up(),
)

// A tab that was open when the save was damaged still has the game, and saves it at the next move.
pub live is_save_lost = @saved.is_unreadable and @saved.found is none

pub live week_number = @saved.value.week
pub live record = @saved.value.record
pub live game = @saved.value.replay()
pub live layout = @game.layout
pub live hand = @game.tally(:you).at_home
pub live is_under_way = not @saved.value.moves.is_empty() and @game.phase != :over

internal fn game_before_last_move() -> Game { @saved.value.replay_all_but_last() }

internal fn shown_save() -> Save { @saved.value }

// A newcomer's week is saved at once, or a reload or another tab would deal them a different one. A
// save that can't be read may be a later version's, so that's left alone until they move.
task keep_first_week {
  if @saved.found is none and not @saved.is_unreadable { @saved.set(@saved.value) }
}

// Returns false if the move wasn't made.
internal fn add_move(move: Move) -> Bool {
  change(shown_save(), it => _ = it.add(SavedMove(move, it.layout)))
}

internal fn finish_week(shown: Save) { _ = change(shown, it => it.finish()) }

internal fn replace_week(deal: Deal) {
  _ = change(shown_save(), it => it = Save(deal.week, layout: deal.layout, record: it.record))
}

internal fn show_unsaved(deal: Deal) { @unsaved_deal = deal }

// A change goes to the newest save, which this tab may not have heard of. You chose it for the one
// that was `shown`, so it's dropped if that's out of date, and the tab just catches up. Returns
// whether anything changed.
fn change(shown: Save, make_change: pure fn(edit Save)) -> Bool {
  @saved.change(newest => {
    if newest != shown { return false }
    make_change(edit newest)
    newest != shown
  })
}
