// Tables with a heading, and the plain lists that could be taken for them.
import time
import ../rules/temperature { Temperature }
import ./helpers { Measured, days_in, rows_in, written }
import ./pasted { Pasted }
import ./problem { Problem }

test "each line of a wide table is one day" {
  top = "Day,High,Low,Avg,Humidity,Wind,Rain\n1,34,20,27,71,9,0"
  pasted = Pasted("{top}\n2,41,28,35,65,4,0.1\n3,29,15,22,80,12,0")
  expect pasted.year().days == [340, 410, 290]
  expect pasted.year(chosen: 2).days == [200, 280, 150]
  expect days_in(top) == [340]
}

test "a table can have a column for each part of the date" {
  expect days_in("""
    Year,Month,Day,Max Temp,Min Temp,Rain,Snow
    2025,1,1,3.5,-2,0,0
    2025,1,2,7,1,4.2,0
    2025,1,3,-1,-6,0,3
    """)
    == [35, 70, -10]
}

test "a list stays a list under a heading that isn't a table's" {
  heading = each(
    "Mon Tue Wed Thu Fri Sat Sun",
    "Temperature",
    "Temperature,,,,,,",
    "High temps for each day this year",
    "Day by day",
  )
  expect days_in("{heading}\n3 4 5 6 7 8 9\n10 9 8 7 6 5 4")
    == [30, 40, 50, 60, 70, 80, 90, 100, 90, 80, 70, 60, 50, 40]
  expect days_in("{heading}\n34, 41, 29") == [340, 410, 290]
  expect days_in("Daily high temperatures\n34, 41, 29") == [340, 410, 290]
}

type Days = List<Measured> where 1 <= it.size <= 40
type ColumnCount = Int where 0 <= it <= 12

// The days are numbered, and have other measurements on both sides of their readings.
fn table_of(days: Days, title: Str, before: ColumnCount, after: ColumnCount) -> Text {
  var text = "Day,{"Wind,".repeat(before)}{title}{",Rain".repeat(after)}"
  for at, day in days {
    text.add("\n{at + 1},{"9,".repeat(before)}{written(day)}{",0.2".repeat(after)}")
  }

  text
}

test "a table of any shape has a row for each line, from its temperature column" (
  days: Days,
  before: ColumnCount,
  after: ColumnCount,
) {
  text = table_of(days, each("High", "TMAX", "Max Temp"), before, after)
  expect days_in(text.replace(",", each(",", "; ", "\t", " "))) == days
}

test "an untidy table still has a row for each line" (days: Days, after: ColumnCount) {
  lines = table_of(days, "High", 1, after).lines().map(line => "{line}")
  heading = each(
    lines[0],
    lines[0].replace(",", " "),
    lines[0].replace("Day", ""),
    "{lines[0]},Notes",
    "{lines[0]}\n,mph,°F",
  )
  ending = each("", ",")
  body = lines[1..].map(line => "{line}{ending}")
  expect days_in("{heading}\n{body.join("\n")}") == days
}

test "the page starts on Max, and not on the rain" {
  pasted = Pasted("Day,Max,Min,Rain\n1,34,20,0\n2,41,28,0.1\n3,29,15,0")
  expect pasted.year().days == [340, 410, 290]
  expect pasted.year(chosen: 2).days == [200, 280, 150]
}

test "Max only names a temperature as the whole title of a column" {
  expect days_in("Day,Max Wind,Snow,Min,Rain\n1,9,0,20,0\n2,4,0,28,0.1") == [200, 280]
  expect days_in("Max\n1, 34\n3, 41") == [340, 410]
}

table Measure | title: Str  | is_temperature: Bool | is_preferred: Bool {
  high        | "High"      | true                 | true
  temp        | "Temp"      | true                 | true
  most        | "Max"       | true                 | false
  least       | "MIN"       | true                 | false
  low         | "low"       | true                 | false
  average     | "Avg(°F)"   | true                 | false
  mean        | "Mean (°C)" | true                 | false
  rain        | "Rain"      | false                | false
  gust        | "Max Wind"  | false                | false
  sunshine    | "Minutes"   | false                | false
}

type Measures = List<Measure> where it.size <= 12

test "whatever the columns, the page starts on the first that best names a temperature" (
  measures: Measures,
) {
  best = measures.find_where(measure => measure.is_preferred)
    else measures.find_where(measure => measure.is_temperature)
    else return

  // Each column holds its own position.
  line = List.filled_by(measures.size, at => "{at}").join(",")
  heading = measures.map(measure => measure.title).join(",")
  (first, second) = each(("1", "2"), ("2025-01-01", "2025-01-02"), ("Jan 1", "Jan 2"))
  expect days_in("Day,{heading}\n{first},{line}\n{second},{line}") == [best * 10, best * 10]
}

test "a date's columns can't be picked, even by a choice left from an earlier paste" {
  pasted = Pasted("Year,Month,Day,High,Low\n2025,1,1,34,20\n2025,1,2,41,28")
  expect pasted.year(chosen: each(1, 2)).days == [340, 410]
  expect pasted.columns().map(column => column.title) == ["High", "Low"]
}

test "beside Night, Day is a reading" {
  pasted = Pasted("Date,Day,Night\n2025-01-01,5,-2\n2025-01-02,7,1")
  expect pasted.year(chosen: 1).days == [50, 70]
}

test "the rain isn't knitted because the first day's line is short" {
  expect days_in("Date,Rain,High\n2025-01-01\n2025-01-02,0,41\n2025-01-03,0.1,29")
    == [410, 410, 290]
}

test "the year isn't knitted because a reading is missing" {
  expect days_in("9 Jan 25 34\n10 Jan 25 M\n11 Jan 25 40") == [340, 370, 400]
}

test "neither the rain nor the day's number is knitted because the readings can't be read" {
  expect days_in("Date,High,Rain\n2025-01-01,34 deg,0") fails Problem.bad_temperature(2, "34 deg")
  expect days_in("1 34deg\n2 41deg") fails Problem.bad_temperature(1, "34deg")
}

test "the lows aren't knitted under the title High" {
  line = each("2025-01-01 20 F 34 F", "2025-01-01 00:00 20 34", "Wed 2025-01-01 20 34")
  expect days_in("Date Low High\n{line}") == [340]
  expect days_in("Date Rain Wind High\n2025-01-01 0 in 5 mph 34 F") == [340]
}

test "each title gives its own column, whatever goes with the date and the numbers" (
  low: Measured,
  high: Measured,
) {
  date = "{each("", "Wed ")}{each("2025-01-01", "Jan 1", "1-Jan-25")}"
  (time_title, time) =
    each(("", ""), ("", " 8:00"), ("", " 8:00 AM"), (" Time", " 8:00"), (" Time", " 8:00 pm"))
  unit = each("", " F", " °C", "° c")
  pasted =
    Pasted("Date{time_title} Low High\n{date}{time} {written(low)}{unit} {written(high)}{unit}")
  offered =
    pasted.columns().map(column => (column.title, pasted.year(chosen: column.position).days[0]))
  expect offered == [("Low", low), ("High", high)] and pasted.year().days == [high]
}

test "a table of Hi and Lo doesn't get a row for every number" {
  pasted = Pasted("Day,Hi,Lo,Hum,Wind,Rain,Snow\n1,34,20,71,9,0,0\n2,41,28,65,4,0.1,0")
  expect pasted.year(chosen: 1).days == [340, 410]
}

test "a table's average isn't knitted as one more day" {
  expect days_in("Day,High\n1,34\n2,41\nAverage,37.5") fails Problem.bad_date(4)
}

test "a week or a month doesn't get just one row" {
  expect days_in(",,3,4,5,6,7\n8,9,1,2,3,4,5").size == 12
  expect days_in(
    "Jan 34 41 39 40 41 33 35\nFeb 40 41 42 43 44 45 46"
  ) fails Problem.bad_temperature(1, "Jan")
}

test "a numbered table has a row for each day and nothing else, whatever its titles" (
  days: Days,
  before: ColumnCount,
  after: ColumnCount,
) {
  separator = each(",", "; ", "\t", " ")
  text = table_of(days, each("Hi", "TMIN", "Boston", "High"), before, after)
  expect Pasted(text.replace(",", separator)).year(chosen: before + 1).days == days
  summed = "{text}\n{each("Sum", "Average")}{",9".repeat(before + 1 + after)}"
  expect Pasted(summed.replace(",", separator)).year(chosen: before + 1) fails Problem.bad_date(_)
}

type WeekOrMore = Int where 7 <= it <= 31

test "a list has a row for each number, unless a label gets it refused" (
  more: Days,
  to_a_line: WeekOrMore,
) {
  days: List<Temperature> = List.filled(7, 350) + more
  cells = List.filled(each(0, 1, 6), Text()) + days.map(written)
  lines = cells.chunks(to_a_line).map(line => line.join("|"))
  expect days_in(lines.join("\n").replace("|", each(", ", "\t"))) == days
  label = each("Jan|", "January: ", "Week 1|", "Temps: ", "[")
  labeled = days.map(written).chunks(to_a_line).map(line => "{label}{line.join("|")}")
  expect days_in(labeled.join("\n").replace("|", each(", ", " "))) fails Problem.bad_temperature(
    1,
    _,
  )
}

test "a column that counts the year's days or weeks isn't knitted, or offered" {
  pasted = Pasted("Date,{each("DOY", "Day of year", "Week")},°C\n2025-01-01,1,3\n2025-01-02,2,4")
  expect pasted.year().days == [30, 40] and pasted.columns().size == 1
}

const grid_refusal = "That has a column for each month. Put each day on a line of its own."

test "a grid of months isn't knitted by one month, or shuffled" {
  expect rows_in("Jan,Feb,Mar,Apr,May,Jun,Jul\n34,36,45,50,60,70,80") == grid_refusal
  pasted = Pasted("Day,Jan,Feb,Mar\n1,34,36,45\n2,41,30,50")
  expect pasted.columns().is_empty()
  expect rows_in("Day,Jan,Feb,Mar\n1,34,36,45\n2,41,30,50") == grid_refusal
}

type MonthCount = Int where 2 <= it <= 12

test "no grid of months gives a scarf or offers a column, whichever was picked before" (
  days: Days,
  months: MonthCount,
  first_month: u8,
  chosen: u8,
) {
  set_time_limit(120s)
  (separator, title) = each(
    (" ", "#"),
    (",", "#"),
    ("\t", "#."),
    ("; ", "# 2025"),
    (",", "#-25"),
    (",", "# High (°F)"),
  )
  (corner, label) = each(("", ""), ("Day|", "#|"), ("|", "#|"), ("Highs for 2025-26\nDate|", "#|"))
  letters = each(3, 9)
  titles = List.filled_by(months, at => {
    title.replace("#", time.month_names[(Int(first_month) + at) % 12].first_bytes(letters))
  })

  lines = List.filled_by(days.size, at => {
    "{label.replace("#", "{at + 1}")}{List.filled(months, written(days[at])).join("|")}"
  })

  text = "{corner}{titles.join("|")}\n{lines.join("\n")}".replace("|", separator)
  expect rows_in(text, chosen: each(none, some(Size(chosen % 13)))) == grid_refusal
  expect Pasted(text).columns().is_empty()
}

test "a heading can mention months without making a grid" {
  heading = each("January to December", "Jan Feb highs", "January - March", "Jan and Feb")
  expect days_in("{heading}\n{each("2025-01-01 34\n2025-01-02 41", "1 34\n2 41")}") == [340, 410]
  expect days_in("{heading}\n3 4 5 6 7 8 9").size == 7
  expect days_in("January to March\n34 41 29") == [340, 410, 290]
}

test "one month's columns, or places named like months, aren't a grid" {
  text = each(
    "Day,Jan High,Jan Low\n1,34,20",
    "Day,Jan,Feb\n1,34,",
    "Day,Cape May,Mar del Plata\n1,34,70",
  )
  expect Pasted(text).year(chosen: 1).days == [340]
}
