// The result of the week, beside the map.
import ../colonies { hand_size }
import ../game { Game }
import ../session/current
import ../session/film
import ../session/turns
import ../standings
import ../weeks
import ./ledger { Ledger, LedgerRow }
import ./reveal { Reveal }

fn ledger_rows(game: Game) -> List<LedgerRow> {
  standings.ranked(game).map(colony => {
    tally = game.tally(colony)
    flew = hand_size - tally.at_home
    LedgerRow {
      colony,
      flew,
      eaten: tally.eaten,
      stranded: tally.stranded,
      nests: tally.nests,
      points: tally.points,
    }
  })
}

pub view Ending() {
  var is_revealing = false

  <header>
    <p class="eyebrow">{standings.reason_for_ending(current.game)}</p>
    <h2>{standings.verdict(current.game)}</h2>
  </header>
  <Ledger rows={ledger_rows(current.game)} layout={current.layout} label="The whole week"/>
  <p class="aside record">"Weeks won or shared: {current.record.won} of {current.record.played}"</p>
  <button class="primary" disabled={film.is_busy} on.click={turns.start_new_week()}>
    "Play a new week"
  </button>
  <button class="quiet" on.click={@is_revealing = true}>"See what everyone knew"</button>
  <button class="quiet" on.click={weeks.copy_challenge()}>"Challenge a friend"</button>
  if @is_revealing and current.game.revealed_week() is some(week) {
    <Reveal game={current.game} week={week} on.close={@is_revealing = false}/>
  }
}
