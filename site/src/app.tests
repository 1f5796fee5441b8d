import test_tabs { css, open_tab, wait }

test "the page draws a green carpet" with test_tabs {
  tab = open_tab("/")
  wait(5s)
  color = tab.color_at(css("#moss"), 100.0, 100.0)
  expect color.g > color.r and color.g > color.b
}
