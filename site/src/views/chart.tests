import test_tabs { TestColor, wait }
import ../helpers {
  all_firings, color_near, fire_ring, open_saved, open_studio, point_at, rack_shown, save_after,
  save_key, set_mix, tap,
}

with test_tabs

const raw_clay = TestColor { r: 0xe9, g: 0xe2, b: 0xd6, a: 255 }
const ember = TestColor { r: 0xf2, g: 0xa0, b: 0x53, a: 255 }
const chalk = TestColor { r: 0xf1, g: 0xe7, b: 0xd8, a: 255 }

test "a tile is marked at its blend, raw at first and then in its fired color" {
  tab = open_studio()
  expect color_near(tab, 61, 16, 23).g < 90
  set_mix(tab, 61, 16)
  tab.click("Add this mix")
  wait(100ms)
  expect color_near(tab, 61, 16, 23) == raw_clay

  // This is the first bowl's own recipe, which is a deep turquoise.
  fire_ring(tab, "1300 °C")
  fired = color_near(tab, 61, 16, 23)
  expect fired.r < 40 and 100 < fired.g < fired.b < 150
  expect color_near(tab, 5, 85, 10).g < 90
}

test "a tile that's being dragged is drawn under the pointer, inside the mix's ring" {
  tab = open_studio()
  tap(tab, 20, 70, 10)
  tab.pointer_down()
  point_at(tab, 50, 25, 25)
  wait(100ms)
  expect color_near(tab, 50, 25, 25) == raw_clay and color_near(tab, 20, 70, 10) != raw_clay
  expect color_near(tab, 50, 25, 25, right: 13.8) == ember
}

test "the tile in hand is ringed" {
  tab = open_studio()
  fire_ring(tab, "1240 °C")
  expect color_near(tab, 63, 18, 19, right: 9.9) == chalk
  tab.click("A 11 · B 30 · C 59 at 1240 °C: runny cobalt, a stranger")
  wait(100ms)
  expect color_near(tab, 11, 30, 59, right: 9.9) == chalk
  expect color_near(tab, 63, 18, 19, right: 9.9) != chalk
}

test "the first firing's tiles stay on the chart, in the same colors" {
  set_time_limit(120s)
  tab = open_saved(save_after(all_firings()[..2]))
  plum = color_near(tab, 11, 59, 30)
  expect plum.r > plum.g + 20 and plum.b > plum.g + 20
  tab.store(:unsent, save_key, save_after(all_firings()))
  wait(1s)
  expect rack_shown(tab).size == 24 and color_near(tab, 11, 59, 30) == plum
}
