// Works out what the headings of a paste say about its columns.
import ./asides { has_amount_at, needs_no_title }
import ./cells { Line, is_unit }
import ./dates { WrittenDate }
import ./named_dates { NamedDate, is_weekday, month_named, parts_of, with_century }

pub type Titles {
  // These line up with the cells of the first reading.
  titles: List<Text> = [],
  // There's a title for each column, and one of them names a temperature.
  pub readonly is_table: Bool = false,
  // There's a title for each column, and the first is one such as Day.
  pub readonly has_day_column: Bool = false,
  // Each title is above its own column, which the words of a phrase aren't.
  pub readonly are_lined_up: Bool = false,
  // How many titles are repeated for the first reading's asides, which other lines may not have.
  pub readonly asides: Size = 0,
}

// The titles are in the last heading, unless that's something like a line of units below them.
pub fn Titles.new(headings: [Line], readings: [Line]) -> Titles {
  // A day with no reading may lack some of the cells.
  first = readings.first_where(line => line.has_reading())
    else readings.first()
    else return Titles {}
  found = headings.map(heading => titles_in(heading, first))
  last = found.last() else return Titles {}
  if last.is_table { return last }
  found.last_where(titles => titles.is_table and names_date(titles.at(0))) else last
}

pub fn Titles.at(self, position: Size) -> Text { @titles.get(position) else "" }

pub fn Titles.size(self) -> Size { @titles.size }

// They're meant as a title for each column, whether or not there are enough of them.
pub fn Titles.can_be_counted(self) -> Bool {
  @are_lined_up and (@is_table or not has_prose(@titles))
}

// How many there are before a last one such as Notes, which may have any number of words below it.
pub fn Titles.measured(self) -> Size { without_notes(@titles).size }

// Sky or Weather could be above a code, but these never have just a number.
pub fn Titles.end_in_notes(self) -> Bool {
  titles_of_notes.has((@titles.last() else "").lower_ascii())
}

// Where the first title that isn't part of the date stands, after any that are.
pub fn Titles.end_of_date(self) -> Size {
  start = @titles.find_where(names_date) else return @titles.size
  start + (@titles[start..].find_where(title => not names_date(title)) else @titles.size - start)
}

// High can only be above numbers, where High Time needn't be.
pub fn Titles.is_only_a_temperature(self, position: Size) -> Bool {
  title = @at(position)
  is_statistic(title) or title.lower_ascii() is "temp" | "temperature" | "tmax" | "tmin" | "tavg"
}

// Which of some columns has the title that's most like a day's temperature, if any does.
pub fn Titles.likeliest(self, positions: [Size]) -> Size? {
  claim if result is some(position) { positions.has(position) and @vouch_for(position) }

  if not @are_lined_up { return none }
  positions.first_where(position => is_preferred(@at(position)))
    else positions.first_where(position => @vouch_for(position))
}

// The column's title names a temperature, and these titles can be trusted to mean that.
pub fn Titles.vouch_for(self, position: Size) -> Bool {
  title = @at(position)
  @are_lined_up
    and (is_preferred(title) or is_statistic(title) and (@is_table or names_date(@at(0))))
}

// Beside a time such as Night, Day has the daytime's readings.
pub fn Titles.is_date_part(self, position: Size) -> Bool {
  title = @at(position).lower_ascii()
  names_date(title)
    and not (title == "day"
      and @titles.any(other => other.lower_ascii() is "night" | "morning" | "evening"))
}

// The date in a line's columns for the month, the day and any year.
pub fn Titles.date_of(self, line: Line) -> WrittenDate? {
  (month, day) = (try @number_under("month", line), try @number_under("day", line))
  if day > 31 { return none }  // The days are counted through the year.
  WrittenDate { year: @number_under("year", line).map(with_century), month, day }
}

pub fn Titles.number_under(self, name: Str, line: Line) -> Int? {
  position = try @titles.find_where(title => title.equals_no_case_ascii(name))
  if @is_date_part(position) { line.cell(position).parse_digits(10) } else { none }
}

pub fn titles_month_alone(heading: Line) -> Bool {
  titles = heading.cells.map(title => title.lower_ascii())
  month = titles.find("month") else return false
  names_temperature(titles.get(month + 1) else "")
    and not titles.any(title => title is "day" | "date")
}

// A heading puts different months above two or more columns of readings.
pub fn titles_grid_of_months(headings: [Line], readings: [Line]) -> Bool {
  width = readings.map(line => line.width()).max() else return false
  var has_readings = List.filled(width, false)
  for line in readings {
    for position in 0..line.width() {
      if not has_readings[position] and line.has_reading_at(position) {
        has_readings[position] = true
      }
    }
  }

  headings.any(heading => {
    // Only the corner may lack a title.
    if heading.width() < width - 1 { return false }
    months = heading.cells.map(month_in_title)
    if heading.is_spaced and is_phrase(heading.cells, months, width) { return false }
    var found = Set<Int>()
    for position, month in months {
      if month is some(number) and has_readings.get(position) == true { found.add(number) }
    }

    found.size >= 2
  })
}

// "January to December" and "Jan Feb highs" aren't titles.
fn is_phrase(words: [Text], months: [Int?], columns: Int) -> Bool {
  first = months.find_where(month => month is not none) else return true
  months.get(first + 1) is not some(some(_))
    or has_prose(words)
    or (words.size > columns and not names_date(words[0]))
}

const not_letters = ascii_set_where(c => c is not 'a'..='z' | 'A'..='Z')

// A title may be "Jan", "Jan-25" or "Jan High (F)", but "Cape May" is a place.
fn month_in_title(title: Str) -> Int? {
  words = parts_of(title).map(part => "{part.trim_chars(not_letters)}")
  [name] = words.filter(word => not (word.is_empty() or is_unit(word) or names_temperature(word)))
    else return none
  month_named(name)
}

fn titles_in(heading: Line, first: Line) -> Titles {
  width = first.width()
  columns = width + 1 - (first.named_date?.span() else 1)
  has_spare_words = heading.is_spaced and heading.cells.size > columns
  var titles = if has_spare_words { join_two_word_titles(heading.cells) } else { heading.cells }
  if first.named_date is some(date) { titles = spread_over(date, titles, width) }

  // "High,Low" has no title for the dates.
  if first.date_cells() == (0, 1)
      and titles.size + 1 == width
      and names_temperature(titles.first() else "") {
    titles.insert(0, "Date")
  }

  written = titles.size
  if first.is_spaced { titles = spread_over_asides(titles, first) }

  // A spreadsheet's corner is often left blank.
  has_each = titles.size >= width and titles[1..width].all(title => not title.is_empty())
  is_wordy = heading.is_spaced and is_sentence(titles, width)
  starts_with_date = names_date(heading.cells[0])
  is_table = has_each and (starts_with_date or not is_wordy) and titles.any(names_temperature)
  has_day_column = has_each and starts_with_date and width > 1 and (is_table or not is_wordy)
  starts_with_title = names_temperature(heading.cells[0]) and not has_prose(titles)
  are_lined_up = is_table
    or starts_with_date
    or (titles.size >= width and (starts_with_title or not is_wordy))
    or (titles.any(names_date) and not is_wordy)
  Titles { titles, is_table, has_day_column, are_lined_up, asides: titles.size - written }
}

// One title such as Date can stand for all the cells of "Jan 9", which moves the later titles
// along.
fn spread_over(date: NamedDate, titles: [Text], width: Int) -> List<Text> {
  if date.span() == 1 or date.start >= titles.size { return titles }
  above = titles[date.start..min(date.end, titles.size)].map(title => title.lower_ascii())
  if titles.size == width and not above.has("date") and not above.any(names_temperature) {
    return titles
  }

  taken = match above {
    [title, ..] if not names_date(title) => if names_temperature(title) { 0 } else { 1 }
    ["date", "day" | "weekday", ..] => 1
    else => above.find_where(title => not names_date(title)) else above.size
  }

  var spread: List<Text> = titles[..date.start]
  spread.grow_by(date.span(), "Date")
  spread.extend(titles[date.start + taken..])
  if spread.size >= width or names_date(above[0]) { spread } else { titles }
}

// Where spaces divide a line, a weekday, a time or a unit is a cell that has no title of its own.
// Each shares its neighbor's, if that makes the titles come out even with the line, or else with
// the readings before its note.
fn spread_over_asides(titles: [Text], first: Line) -> List<Text> {
  whole = with_asides(titles, first, has_date: true)
  if whole.size == first.width() { return whole }
  measured = without_notes(titles)
  spread = with_asides(measured, first, has_date: first.date_cells() is not none)
  if spread.size == measured.size or not titles.any(names_date) { return titles }
  last = spread.size - if is_unit(first.cell(spread.size - 1)) { 2 } else { 1 }
  ends_at_reading = first.has_number_at(last) and not has_amount_at(first, last)
  if ends_at_reading { spread + titles[measured.size..] } else { titles }
}

fn with_asides(titles: [Text], first: Line, has_date: Bool) -> List<Text> {
  var spread: List<Text> = titles
  for position in 0..first.width() {
    if position > spread.size or spread.is_empty() { break }
    if needs_no_title(first, position, spread.get(position) else "", has_date) {
      spread.insert(position, spread[max(position - 1, 0)])
    }
  }

  spread
}

const titles_of_notes: List<Text> = ["comment", "comments", "note", "notes", "remarks"]
const titles_of_words: List<Text> = titles_of_notes + ["conditions", "sky", "summary", "weather"]

fn without_notes(titles: [Text]) -> [Text] {
  last =
    titles.find_last_where(title => not titles_of_words.has(title.lower_ascii())) else return titles
  titles[..last + 1]
}

fn join_two_word_titles(words: [Text]) -> List<Text> {
  var titles = List<Text>()
  for at, word in words {
    if at > 0 and is_statistic(words[at - 1]) and word.lower_ascii().starts_with("temp") {
      titles[titles.size - 1].add(" {word}")
    } else {
      titles.push(word)
    }
  }

  titles
}

const prose: List<Text> = [
  "by", "daily", "for", "in", "log", "my", "of", "our", "readings", "temperatures", "temps", "the",
]

// "Daily high temperatures" isn't three titles, even if it's above three numbers.
fn is_sentence(words: [Text], columns: Int) -> Bool { words.size != columns or has_prose(words) }

fn has_prose(words: [Text]) -> Bool { words.any(word => prose.has(word.lower_ascii())) }

// This goes by the word alone, wherever it stands.
pub fn names_temperature(title: Str) -> Bool { is_preferred(title) or is_statistic(title) }

fn is_preferred(title: Str) -> Bool {
  ["temp", "tmax", "tavg", "high"].any(word => title.lower_ascii().contains(word))
}

fn is_statistic(title: Str) -> Bool {
  title.lower_ascii() is "max" | "min" | "high" | "low" | "avg" | "mean"
}

pub fn names_date(title: Str) -> Bool {
  title.lower_ascii() is "date" | "year" | "month" | "day" | "weekday" | "week" | "doy"
    | "day of year"
}

pub fn names_time(title: Str) -> Bool { title.lower_ascii() is "time" | "hour" }
