import time { Date }
import zone
import ../rules/temperature { Temperature }
import ./pasted { Pasted }

// Each row's name and reading, or else the message that's shown.
pub fn rows_in(text: Str, chosen: Size? = none) -> Text {
  year = Pasted(text).year(chosen: chosen) catch problem { return problem.message() }
  List.filled_by(year.days.size, day => "{year.name_of(day)} {year.reading_of(day)}").join(", ")
}

// If the page asks, she picks the last column that starts with this reading.
pub fn rows_once_asked(text: Str, first_reading: Str) -> Text {
  pasted = Pasted(text)
  if pasted.column(none) is not none { return rows_in(text) }
  column = pasted.columns().last_where(column => column.first_reading == first_reading)
  rows_in(text, chosen: column?.position)
}

// From 2023 to 2026, which has a leap year.
pub type DayNumber = Int where 19_358 <= it <= 20_818

pub fn spell(day: Int, spelling: Str) -> Text {
  zone.format(spelling, Date.from_day_number(day).start_of_day())
}

// Any temperature but −99° and −99.9°, which mark a missing reading.
pub type Measured = Temperature where it != -990 and it != -999
