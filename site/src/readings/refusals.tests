// Which message is shown, when a paste has more than one fault.
import ./helpers { rows_in }

test "a paste with two faults gets just one message" {
  (text, message) = each(
    ("High\n34\n\nwarm", "Line 4 has “warm”"),
    ("34F\n\n2C", "Line 3 changes between °C and °F"),
    ("Jan 1 34F\nJan 2 2C\nJan 3 8 am 35F", "Line 3 isn't laid out like the others"),
    ("Jan 1, 34, 20\nJan 2 35, 21\nJan 32, 31, 19", "Line 2 isn't laid out like the others"),
  )
  expect rows_in(text).starts_with(message)
}
