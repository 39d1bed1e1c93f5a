// Once the game is over, everyone's forecasts are shown beside what they did about them.
import fields
import extra/data_table { Column }
import ../colonies { Colony }
import ../game { Entry }
import ../grounds { Layout }
import ../week { Week, day_names }
import ./forecast { HintIcon }
import ./sheet { Sheet }

data Row { colony: Colony }
Row is fields.Fields

const rows = Colony.all.map(colony => Row { colony })

fn columns(week: Week) -> List<Column> {
  var all: List<Column> = [data_table.column("colony", "Colony", sortable: false)]
  for day, name in day_names {
    label = "{name[..3]}: {week.days[day].weather.name}"
    all.push(data_table.column(name, label, sortable: false, has_data: false))
  }

  all
}

pub view Reveal(week: Week, diary: List<Entry>, layout: Layout, on.close) {
  live table = data_table.table(rows, row => Text(row.colony.name), columns(week))

  <Sheet title="What everyone knew" on.close={on.close()}>
    <p>"Each colony’s private chance of a fine day, and what it did about it."</p>
    <data_table.Table
      table={@table}
      label="Every forecast"
      cards={false}
      class="ledger reveal pin-first"
    >
      view cell(row, field) {
        if day_names.find_where(name => name == field) is some(day) {
          hint = week.days[day].hints[row.colony.seat()]
          <div class="hint"><HintIcon hint={hint}/>"{hint.percent_fine}%"</div>
          if diary.get(day) is some(entry) {
            <DeedsInBrief entry={entry} colony={row.colony} layout={layout}/>
          }
        } else {
          <b style.color={row.colony.color}>{row.colony.title}</b>
        }
      }
    </data_table.Table>
  </Sheet>
}

view DeedsInBrief(entry: Entry, colony: Colony, layout: Layout) {
  scouts = entry.scouts[colony.seat()]
  queens = entry.flight.launched[colony.seat()]

  if scouts > 0 {
    <small>
      {scouts.with_noun("scout", "scouts")} if entry.is_bluff(colony) { ", a bluff" }
    </small>
  }
  if layout.has_grounds and entry.marks[colony.seat()] is some(mark) {
    <small>"marked {mark.title}"</small>
  }
  if queens > 0 {
    <small style.color={colony.color}><b>"{queens} flew"</b></small>
    if layout.has_grounds {
      <small style.color={colony.color}>"to {entry.flight.grounds[colony.seat()].title}"</small>
    }
  }
}
