// How a Pick is written in a save, and what each older form of save means.
import json { Json }
import ./readings/pick { Pick }

// The page once saved only the first of these, and has added the others one at a time.
pub data SavedPick {
  column: Size? = none,
  column_title: Text? = none,
  column_line: Text? = none,
  is_column_titled: Bool? = none,
}

pub SavedPick is Json

pub fn SavedPick.new(pick: Pick?) -> SavedPick {
  SavedPick {
    column: pick?.position,
    column_title: pick?.title,
    column_line: pick?.first_line,
    is_column_titled: pick?.is_titled,
  }
}

// `pick_at` picks a column afresh, in the readings that were saved with this. It's only called for
// an older save, which takes from it what it lacks.
pub fn SavedPick.read(self, pick_at: fn(Size) -> Pick) -> Pick? {
  position = try @column

  // Today's form has all of it.
  if (@column_title, @column_line, @is_column_titled)
      is (some(title), some(first_line), some(is_titled)) {
    return Pick { position, title, is_titled, first_line }
  }

  fresh = pick_at(position)
  older = match @column_title {
    // The first form has only the place, so it's a pick of whatever is there.
    none => fresh
    // The third has the first line too. A column that had no title in this very log is still her
    // pick, though the page may find it one now.
    some("") if @column_line == fresh.first_line and @is_column_titled is none => fresh
    // The second and third have the word that stood above the column, but don't say whether it was
    // a title. While it's still there the readings show that, and otherwise it's taken for one.
    some(title) if title == fresh.title => fresh
    some(title) => Pick { ..fresh, title, is_titled: title != "" }
  }

  // Whatever else a save does say stands.
  Pick {
    ..older,
    first_line: @column_line else older.first_line,
    is_titled: @is_column_titled else older.is_titled,
  }
}
