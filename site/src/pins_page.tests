import test_tabs { BrowserTab, css, open_tab }
import ./helpers {
  band_column, enter, initials, make_cream_coldest, open_pinned_week, open_three_yarns, week,
}

with test_tabs

const pinned_bands: List<Text> = ["up to 4.9°", "5° to 25°", "25.1° and up"]

fn pins_of(tab: BrowserTab, names: [Str]) -> List<Text> {
  names.map(name => tab.value("Pin of {name}"))
}

test "pinned bands outlast a reload, another spread and more readings" {
  set_time_limit(120s)
  tab = open_pinned_week()
  expect initials(tab) == "BCCCCCR" and band_column(tab, 2) == pinned_bands
  tab.reload()
  expect band_column(tab, 2) == pinned_bands and pins_of(tab, ["Cream", "Red"]) == ["5°", "25.1°"]
  tab.click("Share by length")
  expect band_column(tab, 2) == pinned_bands
  tab.type("Daily readings", "0, 5, 10, 15, 20, 25, 30, −20, 45")
  expect initials(tab) == "BCCCCCRBR" and band_column(tab, 2) == pinned_bands
}

test "a pin that's out of order or isn't a temperature is refused, and an equal one isn't" {
  set_time_limit(120s)
  tab = open_pinned_week()
  for (name, typed, reason) in [
    ("Red", "4", "Red can’t start below 5°, where the colder Cream is pinned."),
    ("Cream", "26", "Cream can’t start above 25.1°, where the warmer Red is pinned."),
    ("Red", "151", "“151” isn’t a temperature from −150° to 150°."),
    ("Red", "warm", "“warm” isn’t a temperature from −150° to 150°."),
  ] {
    enter(tab, "Pin of {name}", typed)
    expect tab.is_visible(reason) and band_column(tab, 2) == pinned_bands
    expect pins_of(tab, ["Cream", "Red"]) == ["5°", "25.1°"]
  }

  enter(tab, "Pin of Red", "5,0 °C")
  expect band_column(tab, 2) == ["up to 4.9°", "not needed", "5° and up"]
}

test "a band can be pinned as it stands, and unpinned by its button or a blank" {
  set_time_limit(120s)
  tab = open_three_yarns(week)
  expect initials(tab) == "BBCCRRR" and tab.count(css(".pins li")) == 2
  tab.click("Pin Cream at 10°")
  tab.type("Daily readings", "0, 20, 60")
  expect band_column(tab, 2) == ["up to 9.9°", "10° to 34.9°", "35° and up"]
  if each(true, false) { tab.click("Unpin Cream") } else { enter(tab, "Pin of Cream", "") }
  expect band_column(tab, 2) == ["up to 19.9°", "20° to 39.9°", "40° and up"]
}

test "the page divides what a pin leaves" {
  tab = open_three_yarns("0, 20, 22, 28, 30")
  enter(tab, "Pin of Cream", "20")
  expect initials(tab) == "BCCRR"
  expect tab.has_text(css("#plan"), "Pins and knitted rows come first.")
  tab.click("Share by length")
  expect initials(tab) == "BCCRR"
}

test "pinning all keeps the sample's bands for another year" {
  set_time_limit(120s)
  tab = open_tab("/")
  tab.set_frame_rate(4)
  bands = band_column(tab, 2)
  tab.click("Download")
  tab.click("Pin all")
  tab.click("Download")
  expect tab.downloads()[1].text() == tab.downloads()[0].text()
  tab.type("Daily readings", "2027-01-01, 2.9\n2027-01-02, 3\n2027-01-03, 8")
  yarns = css(".pattern tbody .swatch")
  expect tab.texts(yarns) == ["Midnight", "Denim", "Sea glass"]
  expect bands.size == 7 and band_column(tab, 2) == bands
  tab.click("Unpin all")
  expect tab.texts(yarns) == ["Midnight", "Midnight", "Cranberry"]
}

test "moving a yarn leaves the pins in their places, and a new yarn has none" {
  set_time_limit(120s)
  tab = open_pinned_week()
  make_cream_coldest(tab)
  expect initials(tab) == "CBBBBBR"
  tab.click("Add a yarn")
  expect pins_of(tab, ["Blue", "Red", "Yarn 4"]) == ["5°", "25.1°", ""]
}

test "removing a yarn removes one pin, and Undo brings it back" {
  set_time_limit(120s)
  (name, rows) = each(("Blue", "CCCCCCR"), ("Cream", "BBBBBBR"), ("Red", "BCCCCCC"))
  tab = open_pinned_week()
  tab.click("Remove {name}")
  expect initials(tab) == rows
  tab.click("Undo")
  expect initials(tab) == "BCCCCCR" and pins_of(tab, ["Cream", "Red"]) == ["5°", "25.1°"]
}

test "Undo leaves out a pin that's no longer in order" {
  set_time_limit(120s)
  tab = open_pinned_week()
  tab.click("Remove Cream")
  enter(tab, "Pin of Red", "4")
  tab.click("Undo")
  expect pins_of(tab, ["Cream", "Red"]) == ["", "4°"]
}

test "pins can be seen and changed while there's no scarf" {
  set_time_limit(120s)
  tab = open_pinned_week()
  tab.click("Clear")
  expect initials(tab) == "" and tab.is_disabled("Pin all")
  enter(tab, "Pin of Cream", "7")
  tab.click("Unpin Red")
  tab.reload()
  expect pins_of(tab, ["Cream", "Red"]) == ["7°", ""]
}

test "a press on Pin after typing keeps what was typed" {
  tab = open_three_yarns(week)
  tab.resize(1280, 1600)
  tab.type("Pin of Cream", "5")
  tab.point_at("Pin Cream at 10°", 10.0, 10.0)
  tab.pointer_down()
  tab.pointer_up()
  expect tab.value("Pin of Cream") == "5°"
}
