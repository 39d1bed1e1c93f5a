// The report on the day's flight.
import ../colonies { Colony }
import ../game { Entry, Game }
import ../lookup { Deeds, look_up }
import ../report
import ../session/current
import ../session/film
import ../session/turns
import ../week { day_names }
import ./ledger { Ledger, LedgerRow }
import ./skip { SkipButton }

// A row for each colony that flew today.
fn ledger_rows(game: Game) -> List<LedgerRow> {
  today = look_up(game, game.today)
  Colony.all.filter_map(colony => {
    Deeds { ground, flew, eaten, stranded, nests, points, .. } = today.deeds[colony.seat()]
    if flew == 0 { return none }
    some(LedgerRow { colony, ground, flew, eaten, stranded, nests, points })
  })
}

pub view Evening(entry: Entry) {
  // A short window has been showing the garden, or the foot of the morning's panel.
  task show_report {
    for id in ["go-on", "headline"] { Window.scroll_into_view(id) }
  }

  <header id="headline">
    <p class="eyebrow">"{day_names[current.game.today]} evening"</p>
    <h2>{report.headline(entry.flight)}</h2>
    <p class="your-day">{report.your_day(entry.flight, current.layout)}</p>
  </header>
  if entry.flight.launched.sum() > 0 {
    <Ledger rows={ledger_rows(current.game)} layout={current.layout} label="Today’s flight"/>
  }
  if report.bluffs_called(entry) is some(news) { <p class="aside">{news}</p> }
  <button id="go-on" class="primary" disabled={film.is_busy} on.click={turns.end_day()}>
    if current.game.is_last_day() { "See the map" } else { "Next morning" }
  </button>
  if current.hand == 0 and not current.game.is_last_day() { <SkipButton/> }
}
