// Finds a blank line that may be a day with no date and no reading. Passing over one would put
// every later day a row early.
import ./cells { Line, is_gap, temperature_in }
import ./dates { is_slashed }
import ./named_dates { is_weekday }

// The first blank line between two others.
pub fn blank_line(lines: [Line]) -> Int? {
  for at in 1..lines.size {
    if lines[at].number > lines[at - 1].number + 1 { return lines[at - 1].number + 1 }
  }

  none
}

// It starts with something other than a reading, or has a weekday or a 1/9.
pub fn has_label(line: Line) -> Bool {
  lead = line.cell(0)
  not is_gap(lead) and temperature_in(lead) is none
    or line.cells.any(cell => is_weekday(cell) or is_slashed(cell))
}
