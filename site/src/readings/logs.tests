// Logs as people keep them, with units and the names of months.
import ../rules/temperature { Temperature }
import ./pasted { Pasted }
import ./problem { Problem }

fn days_in(text: Str) -> List<Temperature> { Pasted(text).year().days }

test "a reading can have its unit written in any of the usual ways" {
  expect days_in("Jan 1 34f\nJan 2 41º\nJan 3 29℉") == [340, 410, 290]
  expect days_in("Jan 1 3c\nJan 2 -4℃") == [30, -40]
}
