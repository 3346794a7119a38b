// What she's told when a shorter fringe would give a scarf.
import test_tabs { BrowserTab, css, open_tab }
import ./helpers { band_column, enter, initials, notice, offers, open_three_yarns, week }

with test_tabs

test "a shorter fringe is offered before ripping back, and keeps every knitted row" {
  set_time_limit(120s)
  tab = open_three_yarns(week, meters: 20)
  enter(tab, "Length of Blue", "3")
  enter(tab, "Length of Red", "4")
  enter(tab, "Rows knitted", "7")
  enter(tab, "Fringe", "10")
  expect offers(tab) == ["Shorten the fringe to 5 cm", "Rip back to row 1"]
  expect notice(tab)[0] == "The fringe is in the way"
  expect tab.texts(css(".sign strong")) == ["The fringe is in the way"]
  tab.click("yards")
  expect offers(tab) == ["Shorten the fringe to 1 in", "Rip back to row 1"]
  tab.click("meters")
  tab.click("Shorten the fringe to 5 cm")
  expect initials(tab) == "BBCCRRR" and tab.value("Rows knitted") == "7"
  expect band_column(tab, 4) == ["3.0 m", "2.0 m", "4.0 m"] and tab.value("Fringe") == "5"
}

test "on the sample, 6 cm of fringe keeps 95 rows" {
  set_time_limit(120s)
  tab = open_tab("/")
  enter(tab, "Rows knitted", "95")
  enter(tab, "Fringe", "15")
  expect offers(tab) == ["Shorten the fringe to 6 cm", "Rip back to row 6"]
}

test "leaving off the fringe is offered where nothing else would do, and keeps her pins" {
  set_time_limit(120s)
  tab = open_three_yarns(week, meters: 3)
  tab.click("Pin all")
  enter(tab, "Fringe", "50")
  expect offers(tab) == ["Leave off the fringe"] and notice(tab)[0] == "The fringe is in the way"
  tab.click("Leave off the fringe")
  expect initials(tab) == "BBCCRRR" and tab.value("Fringe") == "0"
  expect tab.value("Pin of Cream") == "10°" and tab.value("Pin of Red") == "20°"
}

test "the fringe isn't in the way if there isn't enough even for the rows" {
  set_time_limit(120s)
  tab = open_three_yarns(week, meters: 2)
  enter(tab, "Fringe", "10")
  expect offers(tab) == ["Add 9.0 m of Blue", "Narrow the scarf to 5 stitches"]
  expect not tab.screen().contains("in the way")
}
