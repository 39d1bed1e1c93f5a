// A table of what became of each colony's queens, for one day or for the whole week.
import fields
import extra/data_table
import ../colonies { Colony }
import ../grounds { Ground, Layout }

// A row for the whole week has no ground. Points are shown only in a week with grounds.
pub data LedgerRow {
  colony: Colony,
  ground: Ground? = none,
  flew: Int,
  eaten: Int,
  stranded: Int,
  nests: Int,
  points: Size?,
}

pub LedgerRow is fields.Fields

const columns = [
  data_table.column("colony", "Colony", sortable: false),
  data_table.column("flew", "Flew", sortable: false, numeric: true),
  data_table.column("eaten", "Eaten", sortable: false, numeric: true),
  data_table.column("stranded", "Stranded", sortable: false, numeric: true),
  data_table.column("nests", "Nests", sortable: false, numeric: true),
]

const points_column = data_table.column("points", "Points", sortable: false, numeric: true)

pub view Ledger(rows: List<LedgerRow>, layout: Layout, label: Str) {
  live shown = if layout.has_grounds { columns.list() + [points_column] } else { columns.list() }
  live table = data_table.table(rows, row => Text(row.colony.name), @shown)

  <data_table.Table
    table={@table}
    label={label}
    cards={false}
    class="ledger"
    class.scored={layout.has_grounds}
  >
    view cell(row, field) {
      match field {
        "colony" => {
          <b style.color={row.colony.color}>{row.colony.title}</b>
          if row.ground is some(ground) { <small>{ground.title}</small> }
        }
        "nests" if not layout.has_grounds => <b>"{row.nests}"</b>
        "points" => if row.points is some(points) { <b>"{points}"</b> }
        else => "{@table.cell_text(row, field)}"
      }
    }
  </data_table.Table>
}
