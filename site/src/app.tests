import test_tabs { css, open_blank_tab, open_tab, wait }
import ./helpers { band_column, caption, enter, open_small_project }

test "the sample scarf is blue in winter and red or orange in summer" with test_tabs {
  tab = open_tab("/")
  tab.resize(1280, 900)
  tab.click("Show it finished")
  (winter, summer) =
    (tab.color_at(css("canvas"), 100.0, 120.0), tab.color_at(css("canvas"), 650.0, 120.0))
  expect winter.b > winter.r and summer.r > summer.b + 60
}

test "the sample yarn covers every sample year" with test_tabs {
  tab = open_tab("/")
  for sample in ["Prairie", "Down under", "Seaside"] {
    tab.click(sample)
    expect tab.is_visible("Your yarn covers 365 days, using 350.4 m of 485.0 m.")
  }
}

test "on a phone everything fits, and a finger can pull the loose end" with test_tabs {
  tab = open_blank_tab()
  tab.add_touch_screen()
  tab.resize(375, 800)
  tab.visit("/")
  tab.click("Show it finished")
  for part in [css("html"), css(".bands"), css(".pattern")] {
    expect not tab.overflows_horizontally(part)
  }

  expect tab.bounding_box(css(".bands table")).width <= tab.bounding_box(css(".strip")).width + 1.0
  tab.finger_down("Pull the loose end", 24.0, 24.0)
  tab.finger_move(css(".stage"), 180.0, 340.0)
  tab.finger_up()
  wait(1s)

  // That's a lane, a bend and about half a lane, or 578 of the road's 1,570 units.
  expect caption(tab) == "Unraveled 129.0 m of 350.4 m"
}

test "on a phone, the pins and the marked pattern fit too" with test_tabs {
  set_time_limit(120s)
  tab = open_blank_tab()
  tab.add_touch_screen()
  tab.resize(375, 800)
  tab.visit("/")
  enter(tab, "Rows knitted", "300")
  for part in [css("html"), css(".pins"), css(".pattern")] {
    expect not tab.overflows_horizontally(part)
  }
}

test "two tabs that change different things keep both changes" with test_tabs {
  first = open_small_project()
  second = open_tab("/")
  first.type("Length of Red", "9")
  second.type("Name of Red", "Rose")
  first.press("enter")
  enter(second, "Length of Blue", "7")
  expect band_column(first, 1) == ["Blue", "Green", "Rose"]
  expect band_column(first, 5) == ["2.0 m", "4.0 m", "6.0 m"]
}

test "clicking and typing at random never causes a panic" with test_tabs {
  set_time_limit(120s)
  open_small_project().run_random_steps(120)
}

test "the README's example gives five rows, of which one is an estimate" with test_tabs {
  set_time_limit(120s)
  tab = open_tab("/")
  tab.click("Clear")
  tab.type("Daily readings", "Date,High\n2026-01-01,0\n2026-01-02,5\n2026-01-04,25\n2026-01-05,30")
  expect tab.texts(css(".pattern tbody tr > *")).chunks(4).map(cells => cells.join("|")) == [
    "1|Jan 1|0°|Midnight",
    "2|Jan 2|5°|Denim",
    "3|Jan 3|about 15°|Oatmeal",
    "4|Jan 4|25°|Rust",
    "5|Jan 5|30°|Cranberry",
  ]
  expect tab.is_visible("Your yarn covers 5 days, using 4.8 m of 485.0 m.")
}
