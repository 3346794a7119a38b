// Looks at a line word by word, whatever divides its cells.
import ./asides { goes_with_date }
import ./cells { Line, temperature_in, words_of }
import ./dates { looks_like_date, run_together }

pub fn by_words(line: Line) -> Line {
  Line(line.number, line.cells.flat_map(words_of), is_spaced: true)
}

// Where the cells after the date start, or 0 if there's no date.
pub fn date_end(line: Line) -> Size { date_words(line).map(((cell, _)) => cell + 1) else 0 }

// Where the first temperature is, after any date, on a line that spaces divide.
pub fn first_reading(line: Line) -> Size? { first_temperature(line.cells, date_end(line)) }

pub fn first_temperature(words: [Text], from: Size) -> Size? {
  for at in from..words.size {
    if temperature_in(words[at]) is not none and not goes_with_date(words, at) { return at }
  }

  none
}

// The cell in which a line's date ends, and how many of its words the date takes.
pub fn date_words(line: Line) -> (Size, Size)? {
  if line.named_date is some(date) { return (date.end - 1, date.last_word + 1) }
  if line.starts_slashed() and line.date_cells() is none { return (0, 1) }
  for cell, content in line.cells {
    words = words_of(content)

    // The longest is like "Thu 9. 1. 2025".
    for size in 1..=min(words.size, 4) {
      date = words[..size].join(" ")
      if looks_like_date(date) or run_together(date) is not none { return (cell, size) }
    }
  }

  none
}
