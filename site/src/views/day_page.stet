// The page for one day of the week, which opens over the game.
import icons { Icon }
import extra/data_table { Column }
import ../colonies { Colony }
import ../flight { Weather }
import ../game { Game }
import ../lookup { Deeds, Facts, DayStatus, look_up }
import ../week { DayNumber, Hint, day_names }
import ./colony_rows { colony_rows }
import ./forecast { HintIcon }
import ./sheet { Sheet }

fn columns(status: DayStatus) -> List<Column> {
  var all: List<Column> = [data_table.column("colony", "Forecast", sortable: false)]
  if status is :scouted | :flown {
    all.push(data_table.column("scouts", "Scouts", sortable: false, has_data: false))
  }

  if status == :flown {
    all.push(data_table.column("queens", "Queens", sortable: false, has_data: false))
  }

  all
}

table sky(weather: Weather?, certain: Weather?) -> Str {
  some(:fine) | _           => "Fine"
  some(:rain) | _           => "Rain"
  none        | some(:fine) => "Certainly fine"
  none        | some(:rain) => "Certain rain"
  none        | none        => "Weather unknown"
}

pub view DayPage(game: Game, day: DayNumber, on.turn: DayNumber, on.close) {
  live facts = look_up(game, day)
  live table = data_table.table(colony_rows, row => Text(row.colony.name), columns(@facts.status))

  <Sheet title={day_names[day]} on.close={on.close()}>
    <div class="day-page">
      <p class="summary" role="status">
        <b>{sky(@facts.weather, game.certain_weather())}</b> ", with {@facts.gulls} gulls. "
        match @facts.status {
          :to_come | :scouted => "Rivals’ forecasts are still secret."
          :never_reached => "The week was already over."
          :flown => ""
        }
      </p>
      <data_table.Table table={@table} label="The colonies’ day" cards={false} class="ledger">
        view cell(row, field) {
          seat = row.colony.seat()
          match field {
            "scouts" => <ScoutsCell deeds={@facts.deeds[seat]}/>
            "queens" => <QueensCell deeds={@facts.deeds[seat]}/>
            else => <ForecastCell colony={row.colony} forecast={@facts.forecasts[seat]}/>
          }
        }
      </data_table.Table>
      <footer>
        <Turn to={DayNumber.of(day - 1)} on.turn={on.turn(value)}>
          <Icon name={icons.chevron_left}/>"Day before"
        </Turn>
        <Turn to={DayNumber.of(day + 1)} on.turn={on.turn(value)}>
          "Day after"<Icon name={icons.chevron_right}/>
        </Turn>
      </footer>
    </div>
  </Sheet>
}

view Turn(to: DayNumber?, on.turn: DayNumber, children: view()) {
  <button disabled={to is none} on.click={if to is some(day) { on.turn(day) }}>
    children()
  </button>
}

view ForecastCell(colony: Colony, forecast: Hint?) {
  <div><b style.color={colony.color}>{colony.title}</b></div>
  if forecast is some(hint) {
    <div class="hint"><HintIcon hint={hint}/>"{hint.percent_fine}%"</div>
  } else {
    <div class="faint">"secret"</div>
  }
}

view ScoutsCell(deeds: Deeds) {
  <div class.faint={deeds.scouts == 0}>{deeds.scouts.with_noun("scout", "scouts")}</div>
  if deeds.mark is some(mark) { <div class="faint">"marked {mark.title}"</div> }
  if deeds.is_bluff { <div class="bluff">"caught bluffing"</div> }
}

view QueensCell(deeds: Deeds) {
  if deeds.flew == 0 {
    <div class="faint">"stayed home"</div>
  } else {
    <div>
      "{deeds.flew} flew" if deeds.ground is some(ground) { " to {ground.title}" }
    </div>
    <div class="faint">"{deeds.eaten} eaten, {deeds.stranded} stranded"</div>
    <div>
      {deeds.nests.with_noun("nest", "nests")}
      if deeds.points is some(points) { ", " <b>"{points} points"</b> }
    </div>
  }
}
