// One line of a log that isn't written like the others.
import ./helpers { rows_in }

const three_days = "Jan 1 34°, Jan 2 35°, Jan 3 31°"

test "an odd line gives its own reading, or is named" {
  (text, line) = each(
    ("Date,High,Low\nJan 1, 34, 20\nJan 2 35, 21\nJan 3, 31, 19", 3),
    ("Jan 1 34\nJan 2 8 am 35\nJan 3 31", 2),
    ("Jan 1 34\nJan 2 35 snow, 2\nJan 3 31", 2),
    ("Jan 1 34 snow, windy\nJan 2 35\nJan 3 31", 1),
    ("Jan 1 - 34, snow\nJan 2 - 35\nJan 3 - 31", 1),
  )
  found = rows_in(text)
  expect found == three_days or found.starts_with("Line {line} ")
}
