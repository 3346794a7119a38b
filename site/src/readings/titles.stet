// Works out what the headings of a paste say about its columns.
import ./cells { Line }

pub type Titles {
  // These line up with the cells of the first reading.
  titles: List<Text> = [],
  // There's a title for each column, and one of them names a temperature.
  pub readonly is_table: Bool = false,
}

// The titles are in the last heading, unless that's something like a line of units below them.
pub fn Titles.new(headings: [Line], readings: [Line]) -> Titles {
  first = readings.first() else return Titles {}
  found = headings.map(heading => titles_in(heading, first))
  last = found.last() else return Titles {}
  if last.is_table { return last }
  found.last_where(titles => titles.is_table and names_date(titles.at(0))) else last
}

pub fn Titles.at(self, position: Size) -> Text { @titles.get(position) else "" }

// Which of some columns has the title that's most like a day's temperature, if any does.
pub fn Titles.likeliest(self, positions: [Size]) -> Size? {
  are_lined_up = @is_table or names_date(@at(0))
  positions.first_where(position => is_preferred(@at(position)))
    else positions.first_where(position => are_lined_up and names_temperature(@at(position)))
}

fn titles_in(heading: Line, first: Line) -> Titles {
  width = first.width()
  has_spare_words = heading.is_spaced and heading.cells.size > width
  titles = if has_spare_words { join_two_word_titles(heading.cells) } else { heading.cells }

  // A spreadsheet's corner is often left blank.
  has_each = titles.size >= width and titles[1..width].all(title => not title.is_empty())
  is_prose = heading.is_spaced and is_sentence(titles, width)
  Titles { titles, is_table: has_each and not is_prose and titles.any(names_temperature) }
}

fn join_two_word_titles(words: [Text]) -> List<Text> {
  var titles = List<Text>()
  for at, word in words {
    if at > 0 and is_statistic(words[at - 1]) and word.lower_ascii().starts_with("temp") {
      titles[titles.size - 1].add(" {word}")
    } else {
      titles.push(word)
    }
  }

  titles
}

const prose: List<Text> = [
  "daily", "for", "in", "log", "my", "of", "our", "readings", "temperatures", "temps", "the",
]

// "Daily high temperatures" isn't three titles, even if it's above three numbers.
fn is_sentence(words: [Text], columns: Int) -> Bool {
  if names_date(words[0]) { return false }
  words.size != columns or words.any(word => prose.has(word.lower_ascii()))
}

fn names_temperature(title: Str) -> Bool { is_preferred(title) or is_statistic(title) }

fn is_preferred(title: Str) -> Bool {
  ["temp", "tmax", "tavg", "high"].any(word => title.lower_ascii().contains(word))
}

fn is_statistic(title: Str) -> Bool {
  title.lower_ascii() is "max" | "min" | "high" | "low" | "avg" | "mean"
}

fn names_date(title: Str) -> Bool {
  title.lower_ascii() is "date" | "year" | "month" | "day" | "weekday"
}
