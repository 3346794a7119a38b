// Splits pasted text into cells, and reads the numbers in them.
import csv
import ../rules/temperature { Temperature }

pub data Line { number: Int, cells: List<Text> }

pub fn Line.cell(self, position: Size) -> Text { @cells.get(position) else "" }

// Blank lines are left out. Each line has its own separator, since people add to a paste by hand.
pub fn split_lines(pasted: Str) -> List<Line> {
  text = respell(pasted)
  splits_at_commas = not text.words().all(word => not word.has(',') or has_decimal_comma(word))
  var lines = List<Line>()
  for at, line in text.lines() {
    cells = split_line(line, splits_at_commas)
    if cells.any(cell => not cell.is_empty()) { lines.push(Line { number: at + 1, cells }) }
  }

  lines
}

const respellings: List<(Text, Text)> = [
  ("\u{feff}", ""),
  ("\u{a0}", " "),
  ("−", "-"),
  ("–", "-"),
  ("°C", ""),
  ("°F", ""),
  ("°", ""),
  (" ()", ""),
]

fn respell(pasted: Str) -> Text {
  var text: Text = pasted
  for (from, to) in respellings { text = text.replace(from, to) }
  text
}

fn has_decimal_comma(word: Str) -> Bool {
  (whole, tenth) = word.cut(',')
  whole.to_int() is not none and tenth is some(digit) and digit.size == 1
}

fn split_line(line: Str, splits_at_commas: Bool) -> List<Text> {
  if line.has('\t') { return split_at(line, '\t') }
  if line.has(';') { return split_at(line, ';') }
  if line.has(',') and splits_at_commas { return split_at(line, ',') }
  line.words().list().map(word => "{word}")
}

fn split_at(line: Str, separator: csv.Separator) -> List<Text> {
  // A line with a stray quote stays whole, and is reported later as one that can't be read.
  rows = csv.rows(line, separator) catch _ { return [line] }
  rows.flat_map(cells => cells.map(cell => "{cell.trim()}"))
}

pub fn number_in(cell: Str) -> F64? {
  digits = cell.strip_suffix("C") else cell.strip_suffix("F") else cell
  number = try digits.trim().replace(",", ".").to_float()
  if number.is_finite() { number } else { none }
}

pub fn is_number(cell: Str) -> Bool { number_in(cell) is not none }

pub fn temperature_in(cell: Str) -> Temperature? {
  Temperature.of(try (try number_in(cell) * 10.0).round().to_int())
}

// These are the ways that weather records say that there was no reading.
pub fn is_gap(cell: Str) -> Bool {
  cell.lower_ascii() is "" | "-" | "m" | "na" | "n/a" | "nan" | "null"
}

expect temperature_in("-3,46") == -35
expect temperature_in("71 F") == 710
expect temperature_in("9999") is none and temperature_in("inf") is none
