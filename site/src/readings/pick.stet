// The column that the knitter picked, and how it's found again in her next readings.
import ./pasted { Pasted }
import ./sheet { Column }

pub data Pick {
  position: Size,
  // What the heading had in that place. It may be just a word of a phrase, and no title.
  title: Text,
  is_titled: Bool,
  // The first line of the readings at that time.
  first_line: Text,
}

pub fn Pick.new(position: Size, paste: Pasted, readings: Str) -> Pick {
  Pick {
    position,
    title: paste.title_at(position),
    is_titled: paste.has_title_at(position),
    first_line: first_line(readings),
  }
}

// The next paste may have the rain where this one has the lows, so a place alone is never enough.
pub fn Pick.column_in(self, paste: Pasted, readings: Str) -> Size? {
  if @is_titled { return follow(@title, @position, paste.titled_columns()) }
  if paste.title_at(@position) != @title { return none }
  is_same_log = first_line(@first_line) == first_line(readings)
  if is_same_log or paste.has_title_at(@position) { @position } else { none }
}

// Among equal titles, the picked place wins, or else the first.
fn follow(title: Str, place: Size, columns: [Column]) -> Size? {
  claim (result is none) == every column in columns { column.title != title }
  claim if result is some(found) {
    any column in columns { column.position == found and column.title == title }
  }

  claim every column in columns {
    if column.position == place and column.title == title { result == place }
  }

  if columns.any(column => column.position == place and column.title == title) { return place }
  columns.first_where(column => column.title == title)?.position
}

// A paste may keep the byte-order mark that opening its file would drop.
fn first_line(text: Str) -> Text {
  text.replace("\u{feff}", "").trim().cut('\n').0.cut('\r').0.trim()
}
