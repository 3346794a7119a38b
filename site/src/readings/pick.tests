fn column_after(first: Str, position: Size, next: Str) -> Size? {
  Pick(position, Pasted(first), first).column_in(Pasted(next), next)
}

test "a title that may be above the wrong column is neither followed nor found" {
  (tidy, loose) = ("Rain,High\n0.1,34", "Rain,High\n2026-01-01,0.1,34")
  expect column_after(tidy, 1, loose) is none
  expect column_after(loose, 1, "High,Rain\n34,0.1") is none
  expect column_after(loose, 1, loose) == 1
}

test "a unit that shares a title isn't that title's column" {
  expect column_after("Date,High,Low\nJan 1,34,20", 2, "Date Low High\n1/1/26 20 F 34 F") == 1
}

test "a byte-order mark doesn't make another first line" {
  expect column_after("\u{feff}Jan 1, 34, 0.1", 1, "Jan 1, 34, 0.1\r\nJan 2, 41, 0") == 1
}
