// Once the game is over, everyone's forecasts are shown beside what they did about them.
import extra/data_table { Column }
import ../colonies { Colony }
import ../game { Game }
import ../lookup { Deeds, look_up }
import ../week { Week, day_count, day_names }
import ./colony_rows { colony_rows }
import ./forecast { HintIcon }
import ./sheet { Sheet }

fn columns(week: Week) -> List<Column> {
  var all: List<Column> = [data_table.column("colony", "Colony", sortable: false)]
  for day, name in day_names {
    label = "{name[..3]}: {week.days[day].weather.name}"
    all.push(data_table.column(name, label, sortable: false, has_data: false))
  }

  all
}

pub view Reveal(game: Game, week: Week, on.close) {
  live deeds = List.filled_by(day_count, day => look_up(game, day).deeds)
  live table = data_table.table(colony_rows, row => Text(row.colony.name), columns(week))

  <Sheet title="What everyone knew" on.close={on.close()}>
    <p>"Each colony’s private chance of a fine day, and what it did about it."</p>
    <data_table.Table
      table={@table}
      label="Every forecast"
      cards={false}
      class="ledger reveal pin-first"
    >
      view cell(row, field) {
        if day_names.find_where(name => name == field) is some(day) {
          hint = week.days[day].hints[row.colony.seat()]
          <div class="hint"><HintIcon hint={hint}/>"{hint.percent_fine}%"</div>
          <DeedsInBrief deeds={@deeds[day][row.colony.seat()]} colony={row.colony}/>
        } else {
          <b style.color={row.colony.color}>{row.colony.title}</b>
        }
      }
    </data_table.Table>
  </Sheet>
}

view DeedsInBrief(deeds: Deeds, colony: Colony) {
  if deeds.scouts > 0 {
    <small>
      {deeds.scouts.with_noun("scout", "scouts")} if deeds.is_bluff { ", a bluff" }
    </small>
  }
  if deeds.mark is some(mark) { <small>"marked {mark.title}"</small> }
  if deeds.flew > 0 {
    <small style.color={colony.color}><b>"{deeds.flew} flew"</b></small>
  }
  if deeds.ground is some(ground) {
    <small style.color={colony.color}>"to {ground.title}"</small>
  }
}
