// The date in some cells, which are divided by bars, and the cells that it takes up.
fn found_in(line: Str) -> Text {
  date = named_date_in(line.split('|').list().map(cell => "{cell}")) else return "none"
  year = date.written.year.map(number => "{number}-") else ""
  "{year}{date.written.month}-{date.written.day} in {date.start}..{date.end}"
}

test found_in {
  "Jan|9|25"                  => "1-9 in 0..2"
  "9|JAN|25"                  => "1-9 in 0..2"
  "9-Jan|25"                  => "1-9 in 0..1"
  "9 Jan 25|3"                => "2025-1-9 in 0..1"
  "31-Dec-99 8:00 AM|3"       => "1999-12-31 in 0..1"
  "Thursday|January 9|2025|3" => "2025-1-9 in 0..3"
  "Sept.|2nd:|3"              => "9-2 in 0..2"
  "08:15 Jan 9|3"             => "1-9 in 0..1"
  "Jan 9 10 am|1013|3"        => "1-9 in 0..1"
  "4|Jan 9|3"                 => "1-9 in 1..2"
  "-3.5|Jan|9"                => "1-9 in 1..3"
  "Cape May|29|Jan 9"         => "1-9 in 2..3"
  "January|2025"              => "none"
  "Marina|9"                  => "none"
}
