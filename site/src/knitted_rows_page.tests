import test_tabs { open_tab }
import ./helpers { band_column, enter, initials, make_cream_coldest, open_knitted, small_project }

with test_tabs

test "knitted rows keep their yarns as the year comes in, until the count is lowered" {
  set_time_limit(120s)
  tab = open_knitted(3)
  tab.type("Daily readings", "0, 10, 20, 40, 60")
  expect initials(tab) == "BCRRR" and band_column(tab, 5) == ["9.0 m", "9.0 m", "7.0 m"]
  tab.reload()
  expect initials(tab) == "BCRRR" and tab.value("Rows knitted") == "3"
  enter(tab, "Rows knitted", "0")
  expect initials(tab) == "BBCRR"
}

test "knitted rows outlast a change to their own readings, and having none" {
  set_time_limit(120s)
  tab = open_knitted(3)
  tab.type("Daily readings", "0, 14, 20")
  expect initials(tab) == "BCR"
  tab.click("Clear")
  expect initials(tab) == "" and tab.value("Rows knitted") == "3"
  tab.type("Daily readings", "0, 14, 20")
  expect initials(tab) == "BCR" and tab.value("Rows knitted") == "3"
}

test "the count can't pass the scarf's length, and with no scarf it can only be lowered" {
  set_time_limit(120s)
  tab = open_knitted(2)
  enter(tab, "Rows knitted", "4")
  expect tab.is_visible("The scarf has only 3 rows.") and tab.value("Rows knitted") == "2"
  for mistake in ["-1", "1.5", "lots", ""] { enter(tab, "Rows knitted", mistake) }
  tab.click("Clear")
  enter(tab, "Rows knitted", "3")
  expect tab.is_visible("More rows can only be marked as knitted while there’s a scarf.")
  expect tab.value("Rows knitted") == "2"
  enter(tab, "Rows knitted", "1")
  tab.reload()
  expect tab.value("Rows knitted") == "1"
}

test "the stitches and the yarns of knitted rows are fixed, and the page says why" {
  set_time_limit(120s)
  tab = open_knitted(2)
  enter(tab, "Stitches in a row", "8")
  expect tab.is_visible("The stitches in a row can’t change while any row is knitted.")
  tab.click("Remove Cream")
  expect tab.is_visible("Cream is in rows that you’ve knitted, so it can’t be removed.")
  expect initials(tab) == "BCR" and tab.value("Stitches in a row") == "10"
  tab.click("Remove Red")
  expect initials(tab) == "BCC"
  enter(tab, "Rows knitted", "0")
  enter(tab, "Stitches in a row", "8")
  expect tab.is_visible("A row takes 0.8 m.")
}

test "a knitted row follows its yarn to another place" {
  set_time_limit(120s)
  tab = open_knitted(1)
  make_cream_coldest(tab)
  expect band_column(tab, 1) == ["Cream", "Blue", "Red"] and initials(tab) == "BBR"
}

test "pulling the loose end frees no row" {
  set_time_limit(120s)
  tab = open_knitted(3)
  tab.type("Progress", "4000")
  tab.type("Daily readings", "0, 10, 20, 40, 60")
  expect initials(tab) == "BCRRR" and tab.value("Rows knitted") == "3"
}

test "rows and pins from one tab bind another, even in the middle of an entry" {
  set_time_limit(120s)
  first = open_knitted(0)
  second = open_tab("/")
  second.type("Stitches in a row", "8")
  first.type("Pin of Red", "15")
  enter(first, "Rows knitted", "2")
  second.press("enter")
  enter(second, "Pin of Cream", "16")
  expect first.is_visible("A row takes 1 m.") and first.value("Pin of Cream") == ""
  expect second.value("Rows knitted") == "2" and second.value("Pin of Red") == "15°"
}

test "an older save has no pins and no knitted rows, and one that names a lost yarn can't be read" {
  set_time_limit(120s)
  tab = open_knitted(2)
  tab.store(:local, "project", small_project)
  tab.reload()
  expect initials(tab) == "BBGRRRGBBB" and tab.value("Rows knitted") == "0"
  expect tab.value("Pin of Green") == "" and tab.value("Pin of Red") == ""
  lost = each(`"knitted": [4]`, `"pins": {"starts": [1, 2, 3]}`)
  tab.store(:local, "project", small_project.replace(`"gauge"`, lost + `, "gauge"`))
  expect tab.is_visible(
    "Your saved project couldn't be read. Your next change will replace what was saved."
  )
}
