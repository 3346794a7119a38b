// The scarf row by row, to knit from.
import browser
import colors { Color }
import csv
import fields
import icons { Icon }
import extra/data_table { Query }
import ../readings/year { Year }
import ../rules/fringe { fringes }
import ../rules/length { Units, to_amount }
import ../rules/scarf { Scarf }
import ./swatch { Swatch }

data PatternLine { row: Int, day: Text, reading: Text, yarn: Text, color: Color, knitted: Text }
pub PatternLine is fields.Fields

fn pattern_lines(scarf: Scarf, year: Year) -> List<PatternLine> {
  List.filled_by(scarf.rows.size, row => PatternLine {
    row: row + 1,
    day: year.name_of(row),
    reading: year.reading_of(row),
    yarn: scarf.yarn_of(row).label(),
    color: scarf.yarn_of(row).color,
    knitted: if row < scarf.kept.knitted.size { "yes" } else { "" },
  })
}

const headings: List<Text> = ["Row", "Day", "Reading", "Yarn", "Knitted"]

// The last column is left out until a row has been knitted.
fn download(lines: [PatternLine], is_begun: Bool) {
  width = if is_begun { 5 } else { 4 }
  var sheet = csv.Writer.for_people(',')
  sheet.write_row(headings[..width])
  for line in lines {
    sheet.write_row(["{line.row}", line.day, line.reading, line.yarn, line.knitted][..width])
  }

  // Without the byte-order mark, Excel garbles the degree signs.
  Files.download(File(["\u{feff}{sheet.take_text()}"], "year-in-yarn.csv"))
}

pub view PatternPanel(scarf: Scarf, year: Year, units: Units) {
  var query = Query { page_size: 10 }
  live lines = pattern_lines(scarf, year)
  live knitted = scarf.kept.knitted.size
  live is_begun = @knitted > 0
  live columns = [
    data_table.column("row", "Row"),
    data_table.column("day", "Day", sortable: false),
    data_table.column("reading", "Reading", sortable: false),
    data_table.column("yarn", "Yarn", sortable: false),
    data_table.column("knitted", "Knitted", sortable: false),
  ].filter(column => @is_begun or column.field != "knitted")
  live table =
    data_table.table(@lines, line => "{line.row}", @columns, @query, on.query: @query = value)

  // Once every row is knitted, it stays at the last.
  live next_row = min(@knitted, scarf.rows.size - 1)

  task turn_to_next_row {
    restart on @next_row

    @query = Query { page_size: @query.page_size, page: @next_row / @query.page_size + 1 }
  }

  <section class="panel">
    <header>
      <h2>"Your pattern"</h2>
      <button class="small" on.click={download(@lines, @is_begun)}>
        <Icon name={icons.download}/>"Download"
      </button>
    </header>
    <data_table.Table table={@table} label="Pattern" cards={false} class="pattern">
      view cell(line, field) {
        if field == "yarn" {
          <Swatch color={line.color} name={line.yarn}/>
        } else if field == "knitted" and line.row == @knitted + 1 {
          <strong class="next-row">"next"</strong>
        } else {
          <span>{@table.cell_text(line, field)}</span>
        }
      }
    </data_table.Table>
    <data_table.Footer table={@table}/>
    for fringe in fringes(scarf) {
      <p class="cut">
        "For the {fringe.end.name} row’s fringe, cut {fringe.strands} strands of "
        "{to_amount(fringe.cut_length, units.short_size)} {units.short} "
        "from {scarf.yarns[fringe.yarn].label()}."
      </p>
    }
  </section>
}
