import icons { Icon }
import uploads { DropZone, FileButton }
import widgets/toasts
import ../project
import ../readings/year { Year }
import ../rules/temperature { degrees }
import ../samples { Climate }

const largest_file = 1_000_000

pub view ReadingsPanel() {
  <section class="panel">
    <header>
      <h2>"Your year"</h2>
      <FileButton class="small" multiple={false} on.files={for file in value { open_file(file) }}>
        <Icon name={icons.file_up}/>"Open a CSV"
      </FileButton>
    </header>
    <DropZone on.files={for file in value { open_file(file) }}>
      <textarea
        id="readings"
        aria-label="Daily readings"
        placeholder="2026-01-01, 3.5\n2026-01-02, -1"
        spellcheck="false"
        value={project.readings}
        on.input={project.set_readings(value)}
      ></textarea>
    </DropZone>
    <small>
      "Paste a line for each day: a date and a temperature, or just the temperature. °C or °F."
    </small>
    <ColumnPicker/>
    <Findings/>
    <div class="row">
      <small>"Made-up years:"</small>
      for climate in Climate.all {
        <button class="small" on.click={replace_readings(climate.readings())}>
          {climate.label}
        </button>
      }
      <button class="small ghost end" on.click={replace_readings("")}>"Clear"</button>
    </div>
  </section>
}

view ColumnPicker() {
  live columns = project.paste.columns()
  live knitted = project.paste.column(project.chosen_column)
  live is_up_to_her = project.paste.needs_a_pick()

  if @columns.size > 1 or @is_up_to_her {
    <label>
      "Column to knit"
      <select value={@knitted} on.change={project.choose_column(value)}>
        if @knitted is none { <option value="">"Pick a column"</option> }
        for column in @columns {
          <option value={column.position}>
            {column.title}
            if @is_up_to_her { ", starting with {column.first_reading}" }
          </option>
        }
      </select>
    </label>
  }
}

view Findings() {
  match project.readings_problem {
    some(problem) => <p
      class="alert"
      class.danger={problem is not :no_readings | :no_column}
      role="alert"
    >
      {problem.message()}
    </p>
    none => <ul class="findings">
      for finding in findings(project.calendar, project.paste.heading_count()) {
        <li>{finding}</li>
      }
    </ul>
  }
}

// Says how the text was understood, so that nothing is guessed or passed over in silence.
fn findings(year: Year, headings: Size) -> List<Text> {
  count = year.days.size
  dates = if year.first_date is none {
    "in the order given"
  } else {
    "from {year.name_of(0)} to {year.name_of(count - 1)}"
  }

  range = "{degrees(year.days.min() else 0)} and {degrees(year.days.max() else 0)}"
  var found: List<Text> = ["{count.with_noun("day", "days")} {dates}, between {range}."]
  if headings > 0 {
    found.push("Skipped {headings.with_noun("heading line", "heading lines")}.")
  }

  inside = year.estimated.filter(day => year.is_between_readings(day))
  if not inside.is_empty() {
    found.push("Estimated from the days on either side: {first_names(year, inside)}.")
  }

  outside = year.estimated.filter(day => not year.is_between_readings(day))
  if not outside.is_empty() {
    found.push("Estimated from the nearest reading: {first_names(year, outside)}.")
  }

  for (days, end) in [(year.left_off_start, "start"), (year.left_off_end, "end")] {
    if days > 0 {
      found.push(
        "{days.with_commas()} days at the {end} were left off, since they have no readings."
      )
    }
  }

  if count < 365 {
    found.push("That’s part of a year, and the bands only budget for these days.")
  }

  found
}

fn first_names(year: Year, days: [Size]) -> Text {
  names = days[..min(days.size, 5)].map(day => year.name_of(day)).join(", ")
  if days.size > 5 { "{names} and {days.size - 5} more" } else { names }
}

action open_file(file: File) {
  queue if running

  if Files.size(file) > largest_file {
    toasts.show("That file is too large to be one year of readings.", kind: :error)
  } else if await Files.read_text(file) is some(text) {
    replace_readings(text)
  } else {
    toasts.show("That file isn’t plain text. Save it as a UTF-8 CSV first.", kind: :error)
  }
}

// She may have entered more by the time that she presses Undo, and then that can be undone in turn.
action replace_readings(text: Text) {
  overlap if running

  var next = (text, project.picked)
  loop {
    before = (project.readings, project.picked)
    project.set_readings(next.0)
    project.set_pick(next.1)
    if before.0 == text or not is_her_own(before.0) { return }
    if not await toasts.show_with_button("Your readings were replaced.", "Undo") { return }
    next = before
  }
}

fn is_her_own(readings: Str) -> Bool {
  not readings.is_blank() and Climate.all.all(climate => climate.readings() != readings)
}
