import time { Date }
import zone
import ../rules/temperature { Temperature }
import ./pasted { Pasted }

pub const question = "The page can't tell which column has the temperatures. Pick the one to knit."

pub fn days_in(text: Str, chosen: Size? = none) -> List<Temperature> {
  Pasted(text).year(chosen: chosen).days
}

// Each row's name and reading, or else the message that's shown.
pub fn rows_in(text: Str, chosen: Size? = none) -> Text {
  year = Pasted(text).year(chosen: chosen) catch problem { return problem.message() }
  List.filled_by(year.days.size, day => "{year.name_of(day)} {year.reading_of(day)}").join(", ")
}

// If the page asks, she picks the last column that starts with this reading.
pub fn pick_if_asked(text: Str, first_reading: Str) -> Size? {
  pasted = Pasted(text)
  if not pasted.needs_a_pick() { return none }
  pasted.columns().last_where(column => column.first_reading == first_reading)?.position
}

// From 2023 to 2026, which has a leap year.
pub type DayNumber = Int where 19_358 <= it <= 20_818

pub fn spell(day: Int, spelling: Str) -> Text {
  zone.format(spelling, Date.from_day_number(day).start_of_day())
}

pub fn written(day: Temperature) -> Text { (F64(day) / 10.0).to_fixed(1) }

// Whole degrees, as the weather has them.
pub type Degrees = Int where -40 <= it <= 110

// What a reading such as "34.5" or "-34.5" comes to, given its whole degrees.
pub fn and_a_half(whole: Degrees) -> Temperature {
  whole * 10 + if whole < 0 { -5 } else { 5 }
}

// Any temperature but −99° and −99.9°, which mark a missing reading.
pub type Measured = Temperature where it != -990 and it != -999
