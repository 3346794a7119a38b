// Logs as people keep them, with units and the names of months.
import ../rules/temperature { Temperature }
import ./pasted { Pasted }
import ./problem { Problem }

fn days_in(text: Str) -> List<Temperature> { Pasted(text).year().days }

test "a reading can have its unit written in any of the usual ways" {
  expect days_in("Jan 1 34f\nJan 2 41º\nJan 3 29℉") == [340, 410, 290]
  expect days_in("Jan 1 3c\nJan 2 -4℃") == [30, -40]
}

type Days = List<Temperature> where 1 <= it.size <= 12

fn written(day: Temperature) -> Text { (F64(day) / 10.0).to_fixed(1) }

test "a unit changes no reading, wherever it stands" (days: Days) {
  unit = each("c", "f", " f", "°c", " °f", "º", "ºC", " ºf", "℃", " ℉")
  (label, point, between) = each(
    ("", ".", "\n"),
    ("", ",", "\n"),
    ("", ".", " "),
    ("", ".", ", "),
    ("Jan # ", ".", "\n"),
    ("2025-01-#, ", ",", "\n"),
  )
  entries = List.filled_by(days.size, at => {
    "{label.replace("#", "{at + 1}")}{written(days[at]).replace(".", point)}{unit}"
  })

  expect days_in(entries.join(between)) == days
}
