import test_tabs { wait }
import ../helpers { color_near, fire_ring, open_studio, set_mix }

with test_tabs

test "a tile is marked at its blend, raw at first and then in its fired color" {
  tab = open_studio()
  expect color_near(tab, 61, 16, 23).g < 90
  set_mix(tab, 61, 16)
  tab.click("Add this mix")
  wait(100ms)
  raw = color_near(tab, 61, 16, 23)
  expect (raw.r, raw.g, raw.b) == (0xe9, 0xe2, 0xd6)

  // This is the first bowl's own recipe, which is a deep turquoise.
  fire_ring(tab, "1300 °C")
  fired = color_near(tab, 61, 16, 23)
  expect fired.r < 40 and 100 < fired.g < fired.b < 150
  expect color_near(tab, 5, 85, 10).g < 90
}
