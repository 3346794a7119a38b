import colors { Color }
import fields
import extra/data_table
import ../rules/bands { Edge, top_edge }
import ../rules/length { Units }
import ../rules/rows { rows_of }
import ../rules/scarf { Scarf }
import ../rules/temperature { coldest, degrees }
import ./swatch { Swatch }

data BandLine { id: Int, color: Color, yarn: Text, band: Text, rows: Int, used: Text, left: Text }
pub BandLine is fields.Fields

fn band_lines(scarf: Scarf, units: Units) -> List<BandLine> {
  List.filled_by(scarf.yarns.size, at => BandLine {
    id: scarf.yarns[at].id,
    color: scarf.yarns[at].color,
    yarn: scarf.yarns[at].label(),
    band: describe_band(scarf.edges[at], scarf.edges[at + 1]),
    rows: rows_of(scarf.rows, at),
    used: units.show(scarf.used(at)),
    left: units.show(scarf.left_over(at)),
  })
}

// Both ends are included, so that a knitter never has to wonder which side an edge is on.
fn describe_band(from: Edge, to: Edge) -> Text {
  if from == to { return "not needed" }
  match (from == coldest, to == top_edge) {
    (true, true) => "every day"
    (true, false) => "up to {degrees(to - 1)}"
    (false, true) => "{degrees(from)} and up"
    (false, false) if to == from + 1 => degrees(from)
    (false, false) => "{degrees(from)} to {degrees(to - 1)}"
  }
}

expect describe_band(-50, 0) == "−5° to −0.1°"
expect describe_band(31, 32) == "3.1°"
expect describe_band(31, 31) == "not needed"

pub view BandTable(scarf: Scarf, units: Units) {
  live columns = [
    data_table.column("yarn", "Yarn", sortable: false),
    data_table.column("band", "Band", sortable: false),
    data_table.column("rows", "Rows", sortable: false, numeric: true),
    data_table.column("used", "Uses", sortable: false, numeric: true),
    data_table.column("left", "Left over", sortable: false, numeric: true),
  ]
  live table = data_table.table(band_lines(scarf, units), line => "{line.id}", @columns)

  <data_table.Table table={@table} label="Bands" cards={false} class="bands">
    view cell(line, field) {
      if field == "yarn" {
        <Swatch color={line.color} name={line.yarn}/>
      } else {
        {@table.cell_text(line, field)}
      }
    }
  </data_table.Table>
}
