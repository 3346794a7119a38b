import test_tabs { BrowserTab, css, open_tab }
import ./helpers { band_column, cuts, enter, initials, open_fringed_week, open_three_yarns, week }

with test_tabs

fn used(tab: BrowserTab) -> Text { band_column(tab, 4).join(", ") }

fn cutting(strands: Str, first: Str, last: Str) -> List<Text> {
  [
    "For the first row’s fringe, cut {strands} from {first}.",
    "For the last row’s fringe, cut {strands} from {last}.",
  ]
}

test "the pattern says what to cut and the lengths count it, before and after a reload" {
  set_time_limit(120s)
  tab = open_fringed_week()
  if each(false, true) { tab.reload() }
  expect initials(tab) == "BBCCRRR" and tab.value("Fringe") == "10"
  expect cuts(tab) == cutting("10 strands of 20 cm", "Blue", "Red")
  expect used(tab) == "4.0 m, 2.0 m, 5.0 m"
  expect band_column(tab, 5) == ["16.0 m", "18.0 m", "15.0 m"]
  expect tab.is_visible("Your yarn covers 7 days, using 11.0 m of 60.0 m.")
  tab.click("Download")
  expect tab.downloads()[0].text().lines().size == 1 + 7
    and tab.count(css(".pattern tbody tr")) == 7
}

test "each fringe follows the row that it hangs from" {
  set_time_limit(120s)
  tab = open_fringed_week()
  tab.type("Daily readings", "10, 0, 20, 10")
  expect initials(tab) == "CBRC" and used(tab) == "1.0 m, 6.0 m, 1.0 m"
  expect cuts(tab) == cutting("10 strands of 20 cm", "Cream", "Cream")
  tab.type("Daily readings", "10, 0, 20, 10, 30")
  expect initials(tab) == "CBRCR" and used(tab) == "1.0 m, 4.0 m, 4.0 m"
  expect cuts(tab) == cutting("10 strands of 20 cm", "Cream", "Red")
  for name in ["Cream", "Red"] { tab.click("Remove {name}") }
  tab.type("Daily readings", "12")
  expect used(tab) == "5.0 m" and cuts(tab) == cutting("10 strands of 20 cm", "Blue", "Blue")
}

test "a pin can change an end's yarn, and the fringe can change once every row is knitted" {
  set_time_limit(120s)
  tab = open_fringed_week()
  enter(tab, "Pin of Cream", "0")
  expect initials(tab) == "CCCRRRR" and used(tab) == "0.0 m, 5.0 m, 6.0 m"
  expect cuts(tab) == cutting("10 strands of 20 cm", "Cream", "Red")
  enter(tab, "Rows knitted", "7")
  enter(tab, "Fringe", "15")
  expect initials(tab) == "CCCRRRR" and used(tab) == "0.0 m, 6.0 m, 7.0 m"
  expect cuts(tab) == cutting("10 strands of 30 cm", "Cream", "Red")
}

test "a wider scarf has more strands" {
  set_time_limit(120s)
  tab = open_fringed_week()
  enter(tab, "Stitches in a row", "20")
  expect cuts(tab) == cutting("20 strands of 20 cm", "Blue", "Red")
  expect used(tab) == "8.0 m, 4.0 m, 10.0 m"
}

test "in yards, the fringe is shown and typed in inches, up to the same length" {
  set_time_limit(120s)
  tab = open_fringed_week()
  tab.click("yards")
  expect tab.value("Fringe") == "3.94" and tab.texts(css(".fringe .input span")) == ["in"]
  enter(tab, "Fringe", "4")
  expect cuts(tab) == cutting("10 strands of 8 in", "Blue", "Red")
  expect band_column(tab, 4)[0] == "4.4 yd"
  for typed in ["19.68", "19.7"] { enter(tab, "Fringe", typed) }
  expect tab.value("Fringe") == "19.68"
}

test "a fringe hangs from 0 to 50 cm, and anything else changes nothing" {
  set_time_limit(120s)
  tab = open_fringed_week()
  saved = tab.stored(:local, "project")
  for mistake in ["50.1", "-1", "−1", "long", "", "NaN", "90000000000000000"] {
    enter(tab, "Fringe", mistake)
    tab.focus("Hold back")
    expect tab.value("Fringe") == "10" and tab.stored(:local, "project") == saved
  }

  expect tab.is_visible("A fringe can hang from 0 to 50 cm, or 19.68 in.")
  enter(tab, "Fringe", "50")
  expect used(tab) == "12.0 m, 2.0 m, 13.0 m"
  enter(tab, "Fringe", "0")
  expect used(tab) == "2.0 m, 2.0 m, 3.0 m" and cuts(tab).is_empty()
}

test "an older save has no fringe, and nor has the sample" {
  set_time_limit(120s)
  tab = open_three_yarns(week, meters: 20)
  expect tab.value("Fringe") == "0" and used(tab) == "2.0 m, 2.0 m, 3.0 m" and cuts(tab).is_empty()
  expect open_tab("/", browser: "other").value("Fringe") == "0"
}

test "a fringe from one tab and stitches from another are both kept" {
  set_time_limit(120s)
  first = open_fringed_week()
  second = open_tab("/")
  second.type("Fringe", "15")
  enter(first, "Stitches in a row", "20")
  second.press("enter")
  expect cuts(first) == cutting("20 strands of 30 cm", "Blue", "Red")
}

test "a band moves so that its yarn can afford the fringe" {
  set_time_limit(120s)
  tab = open_fringed_week()
  enter(tab, "Length of Red", "4")
  expect initials(tab) == "BBCCCRR" and band_column(tab, 5) == ["16.0 m", "17.0 m", "0.0 m"]
  enter(tab, "Hold back", "1")
  expect initials(tab) == "BBCCCCR"
}
