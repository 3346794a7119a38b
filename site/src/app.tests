import test_tabs { css, open_tab }

test "the sample scarf is blue in winter and red or orange in summer" with test_tabs {
  tab = open_tab("/")
  tab.resize(1280, 900)
  tab.click("Show it finished")
  (winter, summer) =
    (tab.color_at(css("canvas"), 100.0, 120.0), tab.color_at(css("canvas"), 650.0, 120.0))
  expect winter.b > winter.r and summer.r > summer.b + 60
}
