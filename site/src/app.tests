import test_tabs { css, open_tab }

test "each sample is drawn in its own color" with test_tabs {
  tab = open_tab("/")
  turquoise = tab.color_at(css("canvas:nth-of-type(4)"), 66.0, 90.0)
  expect turquoise.b > turquoise.r + 60 and turquoise.a == 255
}
