// One line of a log that isn't written like the others.
import ./helpers { DayNumber, Degrees, pick_if_asked, rows_in, spell }

const three_days = "Jan 1 34°, Jan 2 35°, Jan 3 31°"

test "an odd line gives its own reading, or is named" {
  (text, line) = each(
    ("Date,High,Low\nJan 1, 34, 20\nJan 2 35, 21\nJan 3, 31, 19", 3),
    ("Jan 1 34\nJan 2 8 am 35\nJan 3 31", 2),
    ("Jan 1 34\nJan 2 35 snow, 2\nJan 3 31", 2),
    ("Jan 1 34 snow, windy\nJan 2 35\nJan 3 31", 1),
    ("Jan 1 - 34, snow\nJan 2 - 35\nJan 3 - 31", 1),
  )
  found = rows_in(text)
  expect found == three_days or found.starts_with("Line {line} ")
}

type Days = List<Degrees> where 3 <= it.size <= 8

// How the lines are written after their dates, and what may become of one. A ? is the reading.
const slips: List<(Text, List<Text>)> = [
  (" ?", [" 8 am ?", " 8:00 ?", " 2 in ?", " - ?", " at 8 ?", ", ?", " 8 am, ?"]),
  (" ?", [" ? snow, windy", " ?, snow", " ? snow, 2.5", " ?, 2.5", " - ?, snow"]),
  (" - ?", [" ?", " - ?, snow", " - ? snow, 2.5", " - 8 am ?"]),
  (" 8:00 ?", [" ?", " 8:00 am ?", " 8:00 ? snow, 2.5"]),
  (" fog ?", [" ?", " thick fog ?", " fog, rain ?", " fog ?, windy"]),
  (" fog -7.5 ?", [" thick fog -7.5 ?", " -7.5 ?", " fog -7.5 ? snow, 2.5"]),
  (", ?", [" ?", ", 8 am, ?", " ?, snow"]),
  (", ?, -7.5", [" ?, -7.5", " ? -7.5", ", ? -7.5", " ? cold, -7.5", " high ?, -7.5"]),
  (", 0.2, ?, -7.5", [" 0.2, ?, -7.5", ", 0.2 ?, -7.5", ", 8:00, 0.2, ?, -7.5"]),
]

test "whichever line is odd, and however, no day gets another number or loses its row" (
  first: DayNumber,
  days: Days,
  odd_line: u8,
) {
  set_time_limit(120s)
  (usual, odd) = slips[each(0..slips.size)]
  (spelling, at) = (each("%b %-d", "%a %-d %B", "%Y-%m-%d", "%-m/%-d"), Int(odd_line) % days.size)
  ending = odd[each(0..odd.size)]
  if days[0] == days[1] or days[1] == days[2] { return }  // Steady readings can pass for a year.
  logs = [usual, ending].map(written => {
    lines = List.filled_by(days.size, day => {
      "{spell(first + day, spelling)}{if day == at { written } else { usual }}".replace(
        "?",
        "{days[day]}",
      )
    })

    lines.join("\n")
  })

  rows = logs.map(log => rows_in(log, chosen: pick_if_asked(log, "{days[0]}")))
  expect not rows[1].starts_with("The page")
  expect rows[1] == rows[0] or rows[1].starts_with("Line {at + 1} ")
}

test "a note on one line, or a year where it can only be that, changes no reading" {
  line = each(
    "Jan 2 35 snow, windy",
    "Jan 2 35 snow, 2",
    "Jan 2 35 8 am",
    "Jan 2 35 pm snow 2",
    "Jan 2 35 in town, 20 later",
    "Jan 2 8 am, 35",
  )
  expect rows_in("Jan 1 34\n{line}\nJan 3 31") == three_days
  expect rows_in("Jan 1 26, 34\nJan 2, 35\nJan 3, 31") == three_days
  expect rows_in("1 Jan 26, 34\n2 Jan 35\n3 Jan 26, 31") == three_days
}

test "an odd line is named in a log of two, or with no dates" {
  expect rows_in("Jan 1 34\nJan 2 8 am 35").starts_with("Line 2 isn't laid out like the others")
  expect rows_in("Jan 1 - 1, snow\nJan 2 0").starts_with("Line 1 isn't laid out")
  expect rows_in("Mon 34 snow, windy\nTue 35\nWed 31").starts_with("Line 1 isn't laid out")
}

test "a heading that mentions a date and a number is still a heading" {
  heading = each("Jan 1 - 7, Boston", "Since Dec 31 7 stations, Boston", "Dec 1 to 31, Boston")
  expect rows_in("{heading}\nJan 1 34\nJan 2 35\nJan 3 31") == three_days
}

test "a trace of rain or a unit on one line moves no reading" {
  text = each(
    "Date,Rain,High,Notes\nJan 1,0,34\nJan 2,T,35,\nJan 3,0,31",
    "Date Rain High Snow\nJan 1 0 34\nJan 2 light 35 0.5\nJan 3 0 31",
    "Date High Low\nJan 1 34 20\nJan 2 35 F 21 F\nJan 3 31 19",
  )
  expect rows_in(text) == three_days
}
