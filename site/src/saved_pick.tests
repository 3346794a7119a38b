import ./readings/pasted { Pasted }

// The place, the title, whether it is one, and the first line.
fn read_from(saved: Str, readings: Str) -> (Size, Text, Bool, Text)? {
  fields = json.try_decode<SavedPick>(saved) else panic("that's a saved pick")
  pick = try fields.read(at => Pick(at, Pasted(readings), readings))
  (pick.position, pick.title, pick.is_titled, pick.first_line)
}

const log = "Day,High,Low\n1,9,2"

test "a pick reads back as it was saved, whatever the readings" (pick: Pick?) {
  saved = json.try_decode<SavedPick>(json.encode(SavedPick(pick)))
  expect saved?.read(_ => panic("it needs no readings")) == pick
}

test "a save with only a place picks whatever is there" {
  expect read_from(`{"column": 2}`, log) == (2, "Low", true, "Day,High,Low")
  expect read_from(`{"column": 1}`, "Jan 1, 9, 2") == (1, "", false, "Jan 1, 9, 2")
  expect read_from(`{}`, log) is none
}

test "an older save's word is a title, unless the readings show that it only stands there" {
  saved = `{"column": 1, "column_title": "Low"}`
  expect read_from(saved, log) == (1, "Low", true, "Day,High,Low")
  expect read_from(saved, "Rain,Low\n1/1/26,2,9") == (1, "Low", false, "Rain,Low")
}

test "an older save's untitled pick gains a title only in the log that it was made in" {
  saved = `{"column": 2, "column_title": "", "column_line": "LINE"}`
  expect read_from(saved.replace("LINE", "Day,High,Low"), log) == (2, "Low", true, "Day,High,Low")
  expect read_from(saved.replace("LINE", "1,8,3"), log) == (2, "", false, "1,8,3")
}
