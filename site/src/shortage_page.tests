import test_tabs { css }
import ./helpers { band_column, enter, offers, open_small_project }

with test_tabs

test "too little yarn is reported, and either remedy mends it" {
  tab = open_small_project()
  enter(tab, "Stitches in a row", "20")
  expect tab.is_visible("Your yarn can’t cover this year") and tab.is_visible("Not enough yarn")
  expect tab.is_visible("It’s enough for 8 rows, and the year needs 10.")
  expect band_column(tab, 1).is_empty()
  tab.click(each("Add 3.0 m of Red", "Narrow the scarf to 16 stitches"))
  expect band_column(tab, 1).size == 3 and not tab.is_visible("Not enough yarn")
}

test "a shortage that comes from equal temperatures is explained" {
  tab = open_small_project()
  tab.type("Daily readings", "7\n".repeat(9))
  expect tab.has_text(css("#plan"), "It’s enough for 17 rows in all, but days of the same")
  expect offers(tab) == ["Add 1.0 m of Blue", "Narrow the scarf to 8 stitches"]
}

test "with no yarn at all, the page asks for some" {
  tab = open_small_project()
  for name in ["Blue", "Green", "Red"] { tab.click("Remove {name}") }
  expect tab.is_visible("Add your leftover yarns, starting with the coldest color.")
  expect tab.is_visible("It’s enough for 0 rows, and the year needs 10.")
}

test "a purchase is in the knitter's units, and allows for what's held back" {
  tab = open_small_project()
  tab.type("Daily readings", "7\n".repeat(9))
  enter(tab, "Hold back", "10")
  expect offers(tab) == ["Add 2.0 m of Blue", "Narrow the scarf to 8 stitches"]
  tab.click("yards")
  tab.click("Add 3.0 yd of Blue")
  expect tab.value("Length of Blue") == "11.75" and band_column(tab, 3) == ["9", "0", "0"]
}

test "the narrowest scarf is offered if it would do, and a purchase even if it wouldn't" {
  tab = open_small_project()
  tab.type("Daily readings", "7\n".repeat(20))
  expect offers(tab) == ["Add 12.0 m of Blue", "Narrow the scarf to 4 stitches"]
  tab.type("Daily readings", "7\n".repeat(21))
  expect offers(tab) == ["Add 13.0 m of Blue"]
}

test "a press on an offer after typing takes the offer as it then stands" {
  tab = open_small_project()
  tab.type("Daily readings", "7\n".repeat(21))
  tab.type("Hold back", "1")
  tab.point_at("Add 13.0 m of Blue", 10.0, 10.0)
  tab.pointer_down()
  tab.pointer_up()
  expect tab.value("Length of Blue") == "22"
}
