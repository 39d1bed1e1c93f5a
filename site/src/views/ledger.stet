// A table of what became of each colony's queens, for one day or for the whole week.
import fields
import extra/data_table
import ../colonies { Colony }

pub data Line { colony: Colony, flew: Int, eaten: Int, stranded: Int, nests: Int }
pub Line is fields.Fields

const columns = [
  data_table.column("colony", "Colony", sortable: false),
  data_table.column("flew", "Flew", sortable: false, numeric: true),
  data_table.column("eaten", "Eaten", sortable: false, numeric: true),
  data_table.column("stranded", "Stranded", sortable: false, numeric: true),
  data_table.column("nests", "Nests", sortable: false, numeric: true),
]

pub view Ledger(lines: List<Line>, label: Str) {
  live table = data_table.table(lines, line => Text(line.colony.name), columns)

  <data_table.Table table={@table} label={label} cards={false} class="ledger">
    view cell(line, field) {
      match field {
        "colony" => <b style.color={line.colony.color}>{line.colony.title}</b>
        "nests" => <b>"{line.nests}"</b>
        else => "{@table.cell_text(line, field)}"
      }
    }
  </data_table.Table>
}
