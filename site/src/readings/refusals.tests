// Which message is shown, when a paste has more than one fault.
import ./helpers { rows_in }
import ./pasted { Pasted }

test "a paste with two faults gets just one message" {
  (text, message) = each(
    ("High\n34\n\nwarm", "Line 4 has “warm”"),
    ("34F\n\n2C", "Line 3 changes between °C and °F"),
    ("Jan 1 34F\nJan 2 2C\nJan 3 8 am 35F", "Line 3 isn't laid out like the others"),
    ("Jan 1, 34, 20\nJan 2 35, 21\nJan 32, 31, 19", "Line 2 isn't laid out like the others"),
  )
  expect rows_in(text).starts_with(message)
}

test "with no column, a fault that no pick would mend is named before she's asked" {
  (text, message) = each(
    ("Jan 1 34 0.1\nJan 2 8 am 35 0\nFeb 30 31 0.3", "Line 3 needs a real date"),
    ("Jan 1 34 0.1\nJan 2 8 am 35 0\nJan 3 31 0.3", "Line 2 isn't laid out like the others"),
    ("34 0.1\n\n8 am 35 0\n31 0.3", "Line 3 isn't laid out like the others"),
  )
  expect rows_in(text).starts_with(message)
}

test "a paste that's blank, or refused as it's laid out, offers no column and asks for none" {
  pasted = Pasted(each("", " \n", "Day,Jan,Feb\n1,34,36", "High,Low\nNA,NA\n34,20"))
  expect pasted is :refused(_) and pasted.columns().is_empty() and not pasted.needs_a_pick()
}
