import time { Date }
import ./cells { is_missing_marker }
import ./year { month_and_day }

// Why some pasted text isn't a year. Lines are counted from 1.
pub type Problem =
  | no_readings
  | bad_temperature(line: Int, text: Text)
  | bad_date(line: Int)
  | uneven(line: Int)
  | blank_day(line: Int)
  | odd_line(line: Int)
  | second_reading(line: Int, date: Date)
  | long_gap(from: Date, to: Date)
  | too_many_days(count: Int)
  | second_date(line: Int)
  | steps_back(line: Int)
  | second_scale(line: Int)
  | too_large
  | grid_of_months
  | no_column
  // A problem with dates that were written with no year.
  | yearless(problem: Problem)

pub fn Problem.message(self, has_years: Bool = true) -> Text {
  match self {
    :no_readings => "Paste a temperature for each day, or try a sample year."
    :bad_temperature(line, text) if text.is_empty() => "Line {line} has no temperature."
    :bad_temperature(line, text) if is_missing_marker(text) => "Line {line} has “{text.first_bytes(24)}”, which marks a missing reading. Only a day with a date can be estimated."
    :bad_temperature(line, text) =>
      "Line {line} has “{text.first_bytes(24)}”, which isn't a temperature from −150° to 150°."
    :bad_date(line) => "Line {line} needs a real date, written like the others."
    :uneven(line) => "Line {line} doesn't have the same columns as the lines above it."
    :blank_day(line) =>
      "Line {line} is blank. With no dates, each line is a day, so give it a reading or remove it."
    :odd_line(line) => "Line {line} isn't laid out like the others, so the page can't tell which number is its reading."
    :second_reading(line, date) => "Line {line} gives {show(date, has_years)} a second temperature. A day has only one row, so keep one."
    :long_gap(from, to) => "There are no readings from {show(from, has_years)} to {show(to, has_years)}, which is too long to guess."
    :too_many_days(count) =>
      "These readings span {count.with_commas()} days. A scarf holds up to 366."
    :second_date(line) => "Line {line} has a second date. Put each day on a line of its own."
    :steps_back(line) =>
      "Line {line} steps back. Dates with no year have to run forward, for one year at most."
    :second_scale(line) =>
      "Line {line} changes between °C and °F. Give every reading in the same scale."
    :too_large => "That has too many lines and columns to be one year of readings."
    :grid_of_months => "That has a column for each month. Put each day on a line of its own."
    :no_column => "The page can't tell which column has the temperatures. Pick the one to knit."
    :yearless(problem) => problem.message(has_years: false)
  }
}

fn show(date: Date, has_years: Bool) -> Text {
  if has_years { "{date}" } else { month_and_day(date) }
}
