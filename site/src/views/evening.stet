// The report on the day's flight.
import ../colonies { Colony }
import ../flight { Flight }
import ../game { Entry }
import ../grounds { Layout }
import ../report
import ../session
import ../week { day_names }
import ./ledger { Ledger, LedgerRow }
import ./skip { SkipButton }

fn ledger_rows(flight: Flight, layout: Layout) -> List<LedgerRow> {
  Colony.all.filter(colony => flight.launched[colony.seat()] > 0).map(colony => LedgerRow {
    colony,
    ground: flight.grounds[colony.seat()],
    flew: flight.launched[colony.seat()],
    eaten: flight.eaten[colony.seat()],
    stranded: flight.stranded[colony.seat()],
    nests: flight.settled[colony.seat()],
    points: flight.points(colony.seat(), layout),
  })
}

pub view Evening(entry: Entry) {
  live layout = session.layout

  // A short window has been showing the garden, or the foot of the morning's panel.
  task show_report {
    for id in ["go-on", "headline"] { Window.scroll_into_view(id) }
  }

  <header id="headline">
    <p class="eyebrow">"{day_names[session.game.today]} evening"</p>
    <h2>{report.headline(entry.flight)}</h2>
    <p class="your-day">{report.your_day(entry.flight, @layout)}</p>
  </header>
  if entry.flight.launched.sum() > 0 {
    <Ledger rows={ledger_rows(entry.flight, @layout)} layout={@layout} label="Today’s flight"/>
  }
  if report.bluffs_called(entry) is some(news) { <p class="aside">{news}</p> }
  <button id="go-on" class="primary" disabled={session.is_busy} on.click={session.play(:sleep)}>
    if session.game.is_last_day() { "See the map" } else { "Next morning" }
  </button>
  if session.hand == 0 and not session.game.is_last_day() { <SkipButton/> }
}
