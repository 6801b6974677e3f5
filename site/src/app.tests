import test_tabs { open_tab, role, wait }

test "each sample is drawn in its own color" with test_tabs {
  tab = open_tab("/")
  wait(1s)
  turquoise = tab.color_at(role(:img, "A glossy turquoise bowl"), 170.0, 170.0)
  expect turquoise.b > turquoise.r + 60 and turquoise.a == 255
}
