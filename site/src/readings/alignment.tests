// Lines that have more cells than there are titles.
import ../rules/temperature { Temperature }
import ./helpers {
  DayNumber, Degrees, and_a_half, days_in, pick_if_asked, question, rows_in, spell,
}

// If the page can't go on without a pick, it has to ask for one, and not refuse the paste.
fn expect_once_asked(text: Str, first_reading: Str, days: [Temperature]) {
  chosen = pick_if_asked(text, first_reading)
  expect chosen is none or rows_in(text) == question
  expect days_in(text, chosen: chosen) == days
}

test "lines that are all alike, with a cell too many, don't get another column knitted as High" {
  text = each(
    "Day High\nMon 1 34\nTue 2 35\nThu 4 31",
    "Date High Low\nDay 1 34 20\nDay 2 35 21\nDay 4 31 19",
    "Date Low High\n2026-01-01 (Thu) 20 34\n2026-01-02 (Fri) 21 35\n2026-01-03 (Sat) 19 31",
    "Date Rain High\n1 Jan '26 0.1 34\n2 Jan '26 0 35\n3 Jan '26 0.2 31",
    "Date,Rain,High\nWed, 1/1/2025, 0.1, 34\nThu, 1/2/2025, 0, 35\nFri, 1/3/2025, 0.2, 31",
    "Date,High\n2025,1,13,34\n2025,1,14,35\n2025,1,15,31",
  )
  expect_once_asked(text, "34", [340, 350, 310])
}

test "one line with a cell too many is refused" {
  text = each(
    "Date Sky Low High\n2025-01-01 sunny 20 34\n2025-01-02 partly cloudy 21 35\n2025-01-03 fog 19 31",
    "Date,Note,Low,High\n2025-01-01,fine,20,34\n2025-01-02,snow, windy,21,35\n2025-01-03,fine,19,31",
  )
  expect rows_in(text).starts_with("Line 3 ")
}

test "a note after the readings, a time or a count of the days leaves nothing to ask" {
  text = each(
    "Date High Notes\nJan 1 34 fine\nJan 2 35 snow and wind\nJan 3 31",
    "Date,High,Note\n2025-01-01,34,fine\n2025-01-02,35,snow, windy\n2025-01-03,31",
    "Date Low High\n2026-01-01 8:00 20 34\n2026-01-02 8:00 21 35\n2026-01-03 8:00 19 31",
    "Date,High,Note\n2025-01-01,34,fine\n2025-01-02,35,2, maybe 3\n2025-01-03,31",
    "Jan 1 34\nJan 2 35 snow\nJan 3 31",
    "Day High\nMon 1 34\nTue 2 35\nWed 3 31",
  )
  expect days_in(text) == [340, 350, 310]
}

type Days = List<Degrees> where 3 <= it.size <= 9

// Each high ends in a half, and no other number does.
fn highs(days: Days) -> List<Temperature> { days.map(and_a_half) }

// The titles after Date, and the cells below them, in which ? stands for the high.
const tables: List<(Text, Text)> = [
  ("High", "?"),
  ("Low|High", "-7|?"),
  ("High|Low", "?|-7"),
  ("Rain|High", "0.2|?"),
  ("Sky|Low|High", "fog|-7|?"),
  ("Sky|Rain|High|Notes", "fog|0.2|?|fine"),
  ("Rain|High|Sky", "0.2|?|fog"),
  ("Wind|High", "NW|?"),
]

fn lines_of(first: Int, days: Days, pattern: Str) -> List<Text> {
  List.filled_by(days.size, at => spell(first + at, pattern).replace("?", "{days[at]}.5"))
}

test "however many cells its days take, a table gives its highs, at once or when asked" (
  first: DayNumber,
  days: Days,
) {
  set_time_limit(120s)
  (titles, cells) = tables[each(0..tables.size)]
  day = each(
    "%Y-%m-%d|(%a)",
    "%-d %b|'%y",
    "%a|%Y-%m-%d",
    "%Y|%-m|%-d",
    "Day|%j",
    "%Y-%m-%d|8:00",
    "%b %-d|8|am",
    "%Y-%m-%d|at|noon",
  )
  text = "Date|{titles}\n{lines_of(first, days, "{day}|{cells}").join("\n")}"
  expect_once_asked(text.replace("|", each(" ", ", ", "\t")), "{days[0]}.5", highs(days))
}

test "wherever a line has words too many, its own high is knitted or it's named" (
  first: DayNumber,
  days: Days,
  odd_line: u8,
  place: u8,
) {
  set_time_limit(120s)
  (titles, cells) = tables[each(0..tables.size)]
  (day, at) = (each("%Y-%m-%d", "%b %-d"), Int(odd_line) % days.size)
  var odd = cells.split('|').list().map(cell => "{cell}")
  odd.insert(Int(place) % odd.size, each("partly", "very|cold", "8:00", "8|am"))
  var lines = lines_of(first, days, "{day}|{cells}")
  lines[at] = lines_of(first, days, "{day}|{odd.join("|")}")[at]
  text = "Date|{titles}\n{lines.join("\n")}".replace("|", each(" ", ", ", "\t"))
  expect rows_in(text).starts_with("Line {at + 2} ") or days_in(text) == highs(days)
}

test "a note after the readings changes nothing, on one line or on all" (
  first: DayNumber,
  days: Days,
  odd_line: u8,
) {
  set_time_limit(120s)
  (titles, cells) = tables[each(0..tables.size)]
  (day, separator) =
    each(("%b %-d", " "), ("%Y-%m-%d 8:00", " "), ("%Y-%m-%d", ","), ("%b %-d", "\t"))
  note = each("snow", "snow|and wind", "2 inches of snow", "snow|2")
  is_on_all = each(false, true)
  var lines = lines_of(first, days, "{day}|{cells}")
  for at in 0..lines.size {
    if is_on_all or at == Int(odd_line) % days.size { lines[at].add("|{note}") }
  }

  expect days_in("Date|{titles}\n{lines.join("\n")}".replace("|", separator)) == highs(days)
}
