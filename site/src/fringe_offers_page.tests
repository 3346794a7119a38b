// What she's told and offered when there's a fringe, and no scarf.
import test_tabs { open_tab }
import ./helpers {
  band_column, cuts, enter, initials, notice, offers, open_fringed_week, open_three_yarns, sign,
  week,
}

with test_tabs

test "a shorter fringe is offered before ripping back, and keeps every knitted row" {
  set_time_limit(120s)
  tab = open_three_yarns(week, meters: 20)
  enter(tab, "Length of Blue", "3")
  enter(tab, "Length of Red", "4")
  enter(tab, "Rows knitted", "7")
  enter(tab, "Fringe", "10")
  expect offers(tab) == ["Shorten the fringe to 5 cm", "Rip back to row 1"]
  expect notice(tab)[0] == "The fringe is in the way"
  expect sign(tab) == "The fringe is in the way"
  tab.click("yards")
  expect offers(tab) == ["Shorten the fringe to 1 in", "Rip back to row 1"]
  tab.click("meters")
  tab.click("Shorten the fringe to 5 cm")
  expect initials(tab) == "BBCCRRR" and tab.value("Rows knitted") == "7"
  expect band_column(tab, 4) == ["3.0 m", "2.0 m", "4.0 m"] and tab.value("Fringe") == "5"
}

test "on the sample, 6 cm of fringe keeps 95 rows" {
  set_time_limit(120s)
  tab = open_tab("/")
  enter(tab, "Rows knitted", "95")
  enter(tab, "Fringe", "15")
  expect offers(tab) == ["Shorten the fringe to 6 cm", "Rip back to row 6"]
}

test "leaving off the fringe is offered where nothing else would do, and keeps her pins" {
  set_time_limit(120s)
  tab = open_three_yarns(week, meters: 3)
  tab.click("Pin all")
  enter(tab, "Fringe", "50")
  expect offers(tab) == ["Leave off the fringe"] and notice(tab)[0] == "The fringe is in the way"
  tab.click("Leave off the fringe")
  expect initials(tab) == "BBCCRRR" and tab.value("Fringe") == "0"
  expect tab.value("Pin of Cream") == "10°" and tab.value("Pin of Red") == "20°"
}

test "the fringe isn't in the way if there isn't enough even for the rows" {
  set_time_limit(120s)
  tab = open_three_yarns(week, meters: 2)
  enter(tab, "Fringe", "10")
  expect offers(tab) == ["Add 9.0 m of Blue", "Narrow the scarf to 5 stitches"]
  expect not tab.screen().contains("in the way")
}

test "a fringe that no bands can afford is named, and each offer allows for it" {
  set_time_limit(120s)
  tab = open_three_yarns(week, meters: 3)
  enter(tab, "Fringe", "10")
  expect initials(tab) == "" and cuts(tab).is_empty()
  expect notice(tab) == [
    "The fringe is in the way",
    "Your yarn can’t cover this year. It’s enough for the rows, but not for the fringe as well.",
    "The fringe takes 2.0 m at each end, in the yarn of the row that it hangs from.",
  ]
  expect offers(tab)
    == ["Shorten the fringe to 5 cm", "Add 2.0 m of Blue", "Narrow the scarf to 7 stitches"]
  (offer, rows) =
    each(("Add 2.0 m of Blue", "BBBCCCR"), ("Narrow the scarf to 7 stitches", "BBCCCRR"))
  tab.click(offer)
  expect initials(tab) == rows and tab.value("Fringe") == "10"
}

test "the fringe isn't blamed for yarn that's short of the rows alone" {
  set_time_limit(120s)
  tab = open_three_yarns(week, meters: 2)
  enter(tab, "Fringe", "10")
  expect notice(tab)[1] == "It’s enough for 6 rows, and the year needs 7."
}

test "a fringe that her knitted rows can't afford frees none of them, and can be shortened" {
  set_time_limit(120s)
  tab = open_three_yarns(week)
  enter(tab, "Rows knitted", "7")
  enter(tab, "Fringe", "40")
  expect initials(tab) == "" and tab.value("Fringe") == "40" and tab.value("Rows knitted") == "7"
  expect notice(tab)[..2] == [
    "The fringe is in the way",
    "Your yarn could cover these days and keep your knitted rows, but not with this fringe as well.",
  ]
  expect notice(tab)[2].starts_with("The fringe takes 8.0 m at each end")
  expect offers(tab) == ["Shorten the fringe to 35 cm", "Add 1.0 m of Red", "Rip back to row 4"]
  enter(tab, "Fringe", "35")
  expect initials(tab) == "BBCCRRR" and band_column(tab, 5) == ["1.0 m", "8.0 m", "0.0 m"]
}

test "the fringe is blamed before pins and knitted rows, and is shortened in her units" {
  set_time_limit(120s)
  tab = open_three_yarns(week, meters: 20)
  enter(tab, "Length of Blue", "3")
  enter(tab, "Length of Red", "4")
  tab.click("Pin all")
  enter(tab, "Rows knitted", "7")
  enter(tab, "Fringe", "10")
  expect sign(tab) == "The fringe is in the way" and offers(tab) == ["Shorten the fringe to 5 cm"]
  expect notice(tab)[..2] == [
    "The fringe is in the way",
    "Your yarn could cover these days and keep your pins and knitted rows, but not with this fringe as well.",
  ]
  for button in ["yards", "Shorten the fringe to 1 in", "meters"] { tab.click(button) }
  expect tab.value("Fringe") == "2.54" and band_column(tab, 4) == ["2.5 m", "2.0 m", "3.5 m"]
}

test "where no shorter fringe would do, her choices are blamed, unless the yarn is short" {
  set_time_limit(120s)
  tab = open_fringed_week()
  enter(tab, "Rows knitted", "7")
  enter(tab, "Pin of Cream", "5")
  expect sign(tab) == "No bands keep your pins and knitted rows"
  expect notice(tab)[0] == "Your pins and knitted rows are in the way"
  expect offers(tab) == ["Remove Cream’s pin", "Rip back to row 1"]
  for name in ["Blue", "Cream", "Red"] { enter(tab, "Length of {name}", "2") }
  expect sign(tab) == "Not enough yarn" and notice(tab)[0] == "Your yarn can’t cover this year"
  expect offers(tab).is_empty()
}
