// Which column is knitted, and when the knitter has to say.
import ./helpers { rows_in }

const question = "The page can't tell which column has the temperatures. Pick the one to knit."

test "the rain isn't knitted when no title names a temperature" {
  text = each(
    "Jan 1, 34, 0.1\nJan 2, 41, 0\nJan 3, 29, 0.3",
    "2025-01-01, 34, 0.1\n2025-01-02, 41, 0\n2025-01-03, 29, 0.3",
    "DATE,TMIN,PRCP\n2025-01-01,34,0.1\n2025-01-02,41,0\n2025-01-03,29,0.3",
  )
  expect rows_in(text) == question
  expect rows_in(text, chosen: 1) == "Jan 1 34°, Jan 2 41°, Jan 3 29°"
  expect rows_in("DATE,PRCP,TMIN\n2025-01-01,0.1,34\n2025-01-02,0,41") == question
}
