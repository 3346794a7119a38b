import ./helpers { question, rows_in }

test "a short unit needs no title, where one that's spelled out is a cell too many" {
  text = "Date Rain High\nJan 1 2 in 34\nJan 2 1 in 35"
  expect rows_in(text) == "Jan 1 34°, Jan 2 35°"
  expect rows_in(text.replace(" in ", " inches ")) == question
}

test "an hour that's spelled out is no reading, and is a cell too many" {
  expect rows_in("Date High\nJan 1 8 a.m. 34\nJan 2 8 a.m. 35") == question
  expect rows_in("Jan 1 34\nJan 2 8 o'clock 35\nJan 3 31").starts_with("Line 2 isn't laid out")
}
