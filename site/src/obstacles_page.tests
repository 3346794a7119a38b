import test_tabs { css }
import ./helpers {
  enter, initials, make_cream_coldest, notice, offers, open_knitted, open_pinned_week,
}

with test_tabs

test "pins in the way are named, and each offer gives a scarf with the pins that remain" {
  set_time_limit(120s)
  remedies = [
    ("Add 2.0 m of Cream", "BCCCCCR", "5°", "25.1°"),
    ("Narrow the scarf to 6 stitches", "BCCCCCR", "5°", "25.1°"),
    ("Remove Cream’s pin", "BBBCCCR", "", "25.1°"),
    ("Remove Red’s pin", "BCCCRRR", "5°", ""),
  ]
  tab = open_pinned_week()
  enter(tab, "Length of Cream", "3")
  expect initials(tab) == "" and tab.is_visible("No bands keep your pins")
  expect notice(tab) == [
    "Your pins are in the way",
    "Your yarn could cover these days, but not with your pins as they are.",
  ]
  expect offers(tab) == remedies.map(remedy => copy remedy.0)
  (offer, rows, cream, red) = remedies[each(0..4)]
  tab.click(offer)
  expect initials(tab) == rows
  expect tab.value("Pin of Cream") == cream and tab.value("Pin of Red") == red
}

test "removing all pins is offered where no one of them would do" {
  set_time_limit(120s)
  tab = open_pinned_week()
  for (name, meters) in [("Blue", "2"), ("Cream", "3"), ("Red", "2")] {
    enter(tab, "Length of {name}", meters)
  }

  expect offers(tab) == ["Add 2.0 m of Cream", "Narrow the scarf to 6 stitches", "Remove all pins"]
  tab.click("Remove all pins")
  expect initials(tab) == "BBCCCRR"
}

test "a yarn that knitted rows commit to too many days can be bought, or ripped back" {
  set_time_limit(120s)
  tab = open_knitted(3)
  tab.type("Daily readings", "0, 10, 20, 40, 60")
  enter(tab, "Length of Red", "2")
  expect initials(tab) == "" and notice(tab)[0] == "Your knitted rows are in the way"
  expect offers(tab) == ["Add 1.0 m of Red", "Rip back to row 2"]
  (offer, rows, count) =
    each(("Add 1.0 m of Red", "BCRRR", "3"), ("Rip back to row 2", "BCCRR", "2"))
  tab.click(offer)
  expect initials(tab) == rows and tab.value("Rows knitted") == count
}

test "readings that cross knitted rows, or are too few for them, can only be ripped back" {
  set_time_limit(120s)
  why = "Your yarn could cover these days, but not with your knitted rows as they are."
  tab = open_knitted(3)
  tab.type("Daily readings", "0, 25, 20")
  expect initials(tab) == "" and offers(tab) == ["Rip back to row 2"] and notice(tab)[1] == why
  tab.type("Daily readings", "0, 10")
  expect initials(tab) == "" and offers(tab) == ["Rip back to row 2"]
  expect notice(tab)[1] == "{why} You’ve knitted 3 rows, and the readings have only 2 days."
}

test "moving a yarn past a knitted one leaves no scarf" {
  set_time_limit(120s)
  tab = open_knitted(2)
  make_cream_coldest(tab)
  expect initials(tab) == "" and offers(tab) == ["Rip back to row 1"]
}

test "a pin that crosses a knitted row names both, and ripping back may go to row 0" {
  set_time_limit(120s)
  tab = open_knitted(2)
  enter(tab, "Pin of Cream", "11")
  expect initials(tab) == "" and notice(tab)[0] == "Your pins and knitted rows are in the way"
  expect offers(tab) == ["Remove Cream’s pin", "Rip back to row 1"]
  enter(tab, "Pin of Cream", "0")
  tab.click("Rip back to row 0")
  expect initials(tab) == "CRR" and tab.value("Rows knitted") == "0"
}

test "a shortage doesn't hide knitted rows that no purchase would suit" {
  set_time_limit(120s)
  tab = open_knitted(2)
  tab.type("Daily readings", "9 0")
  enter(tab, "Yarn per stitch", "100")
  enter(tab, "Hold back", "1")
  expect tab.is_visible("Not enough yarn") and offers(tab).is_empty()
  expect notice(tab) == [
    "Your yarn can’t cover this year",
    "It’s enough for 0 rows, and the year needs 2.",
    "Your knitted rows are in the way too, however much yarn you have.",
  ]
}

test "the largest project gets its offers" {
  set_time_limit(120s)

  // A row takes 2 m, and each yarn but the last has just enough for its 23 days.
  readings = List.filled_by(366, day => "{day / 23}").join(" ")
  yarns = List.filled_by(16, at => {
    length = if at < 15 { 46_000_000 } else { 30_000_000 }
    `{"id": ID, "name": "", "color": "#2040e0", "length": LENGTH}`
      .replace("ID", "{at + 1}")
      .replace("LENGTH", "{length}")
  })

  starts = List.filled_by(15, at => "{10 * (at + 1)}").join(",")
  knitted = List.filled_by(366, day => "{day / 23 + 1}").join(",")
  tab = open_knitted(0)
  tab.store(
    :local,
    "project",
    """
      \{
        "readings": "{readings}", "yarns": [{yarns.join(",")}],
        "gauge": \{"stitches": 200, "stitch_length": 10000},
        "pins": \{"starts": [{starts}]}, "knitted": [{knitted}]
      }
      """,
  )
  expect offers(tab) == ["Add 12.0 m of Yarn 16"]
  tab.click("Add 12.0 m of Yarn 16")
  expect tab.texts(css(".pattern tbody tr > :first-child")).last() == "366"

  // The longest fringe takes 200 m at each end, and the page looks for just one purchase.
  enter(tab, "Fringe", "50")
  expect initials(tab) == "" and offers(tab) == ["Leave off the fringe"]
  enter(tab, "Length of Yarn 1", "246")
  tab.click("Add 200.0 m of Yarn 16")
  expect tab.is_visible("Your yarn covers 366 days, using 1,132.0 m of 1,132.0 m.")
}
