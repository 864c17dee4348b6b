import test_tabs { css, open_tab, wait }

test "the dish is painted" with test_tabs {
  tab = open_tab("/")
  wait(100ms)
  glaze = tab.color_at(css("#dish"), 600.0, 380.0)
  expect glaze.a == 255 and glaze.b > glaze.r
}
