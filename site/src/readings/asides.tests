import ./helpers { question, rows_in }

test "a short unit needs no title, where one that's spelled out is a cell too many" {
  text = "Date Rain High\nJan 1 2 in 34\nJan 2 1 in 35"
  expect rows_in(text) == "Jan 1 34°, Jan 2 35°"
  expect rows_in(text.replace(" in ", " inches ")) == question
}

test "an hour that's spelled out is no reading, and is a cell too many" {
  expect rows_in("Date High\nJan 1 8 a.m. 34\nJan 2 8 a.m. 35") == question
  expect rows_in("Jan 1 34\nJan 2 8 o'clock 35\nJan 3 31").starts_with("Line 2 isn't laid out")
}

test "an amount or an hour is no reading, but a reading may come before in or pm" {
  text = "Jan 1 34\nJan 2 ?\nJan 3 31"
  expect rows_in(text.replace("?", each("8 pm 35", "2 in 35", "2 inches 35", "2 h 35")))
    .starts_with("Line 2 isn't laid out")
  expect rows_in(text.replace("?", each("35 in town", "35 pm 2")))
    == "Jan 1 34°, Jan 2 35°, Jan 3 31°"
}

test "a time goes with its date, but an amount or a spelled hour there is a column" {
  text = "Jan 1 ?, 34\nJan 2 ?, 35"
  expect rows_in(text.replace("?", each("8 am", "15 am", "8am", "8h"))) == "Jan 1 34°, Jan 2 35°"
  expect rows_in(text.replace("?", each("8 a.m.", "8 h", "8 mm"))) == question
}

test "above undated readings, a time is a title only if it ends in am or pm" {
  expect rows_in("{each("7am", "7PM")}\n34\n35") == "Day 1 34°, Day 2 35°"
  expect rows_in("{each("24h", "7a.m.", "2mm")}\n34\n35").starts_with("Line 1 has")
}
