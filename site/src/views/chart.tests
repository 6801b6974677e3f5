import test_tabs { TestColor, css, wait }
import ../helpers {
  all_firings, blend_of, bowl_1, bowls_key, click_chart, color_near, cousin_blend, fire_ring,
  first_ring, her_blend, is_key_clear_of, open_game, open_studio, point_at, rack_shown, save_after,
  set_mix,
}
import ../rules/blend { even }

with test_tabs

const chart = css("#chart")

// This many pixels to the right of a blend is on its tile, but clear of the tile's sign.
const on_tile = 6.5

const raw_clay = TestColor { r: 0xe9, g: 0xe2, b: 0xd6, a: 255 }
const ember = TestColor { r: 0xf2, g: 0xa0, b: 0x53, a: 255 }
const chalk = TestColor { r: 0xf1, g: 0xe7, b: 0xd8, a: 255 }

test "a tile is marked at its blend, raw at first and then in its fired color" {
  tab = open_studio()
  expect color_near(tab, chart, her_blend, right: on_tile).g < 90
  set_mix(tab, her_blend)
  tab.click("Add this mix")
  wait(100ms)
  expect color_near(tab, chart, her_blend, right: on_tile) == raw_clay

  // This is the first bowl's own recipe, which is a deep turquoise.
  fire_ring(tab, :highest)
  fired = color_near(tab, chart, her_blend, right: on_tile)
  expect fired.r < 40 and 100 < fired.g < fired.b < 150
  expect color_near(tab, chart, blend_of(5, 85, 10), right: on_tile).g < 90
}

test "a tile that's being dragged is drawn under the pointer, inside the mix's ring" {
  tab = open_studio()
  click_chart(tab, blend_of(20, 70, 10))
  tab.pointer_down()
  point_at(tab, blend_of(50, 25, 25))
  wait(100ms)
  expect color_near(tab, chart, blend_of(50, 25, 25), right: on_tile) == raw_clay
    and color_near(tab, chart, blend_of(20, 70, 10), right: on_tile) != raw_clay
  expect color_near(tab, chart, blend_of(50, 25, 25), right: 13.8) == ember
}

test "the tile in hand is ringed" {
  tab = open_studio()
  fire_ring(tab, :middle)
  expect color_near(tab, chart, cousin_blend, right: 9.9) == chalk
  tab.click("A 11 · B 30 · C 59 at 1240 °C: runny cobalt, a stranger")
  wait(100ms)
  expect color_near(tab, chart, blend_of(11, 30, 59), right: 9.9) == chalk
  expect color_near(tab, chart, cousin_blend, right: 9.9) != chalk
}

test "the first firing's tiles stay on the chart, in the same colors" {
  set_time_limit(120s)
  tab = open_game(bowl_1, all_firings()[..2])
  plum = color_near(tab, chart, blend_of(11, 59, 30), right: on_tile)
  expect plum.r > plum.g + 20 and plum.b > plum.g + 20
  tab.store(:unsent, bowls_key, save_after(bowl_1, all_firings()))
  wait(1s)
  expect rack_shown(tab).size == 24
    and color_near(tab, chart, blend_of(11, 59, 30), right: on_tile) == plum
}

fn is_ink(color: TestColor) -> Bool { max(color.r, max(color.g, color.b)) <= 0x20 }

test "the marks of other heats are smaller, and the key says so" {
  set_time_limit(120s)
  tab = open_game(bowl_1, all_firings()[..2])
  set_mix(tab, blend_of(90, 5, 5))
  wait(100ms)
  expect tab.texts(css(".key li"))[4..6] == ["1240 °C, on top", "other heats, smaller"]

  // A mark's dark edge is 8.6 pixels from its middle, or 5.2 if it's small.
  for mix in first_ring {
    expect is_ink(color_near(tab, chart, mix, right: 8.4))
    expect not is_ink(color_near(tab, chart, mix, right: 5.2))
  }

  tab.click("1270 °C")
  wait(100ms)
  expect tab.texts(css(".key li"))[4] == "1270 °C, on top"
  for mix in first_ring {
    expect not is_ink(color_near(tab, chart, mix, right: 8.9))
    expect is_ink(color_near(tab, chart, mix, right: 5.0))
  }

  expect color_near(tab, chart, cousin_blend, right: on_tile) == chalk
}

test "the chosen heat's tile covers another of its blend, even in hand, and is the one to tap" {
  set_time_limit(120s)
  tab = open_game(bowl_1, all_firings()[..2])
  (pale, pale_middle) =
    (color_near(tab, chart, even, right: on_tile), color_near(tab, chart, even, right: 2.0))
  tab.click("1300 °C")
  fire_ring(tab, :highest)
  expect color_near(tab, chart, even, right: on_tile) != pale and tab.is_checked("1300 °C")

  tab.click(css(".shelf:nth-child(2) li:first-child button"))
  tab.click("1240 °C")
  wait(100ms)
  expect color_near(tab, chart, even, right: on_tile) == pale
  expect color_near(tab, chart, even, right: 2.0) == pale_middle
  expect color_near(tab, chart, even, right: 9.9) == chalk
  click_chart(tab, even)
  expect tab.texts(css(".inspector .recipe")) == ["A 34 · B 33 · C 33 at 1240 °C"]

  // With no tile of the blend at the chosen heat or in hand, the latest is on top.
  tab.click("1180 °C")
  click_chart(tab, cousin_blend)
  click_chart(tab, even)
  expect tab.texts(css(".inspector .recipe")) == ["A 34 · B 33 · C 33 at 1300 °C"]
}

test "a click picks up the tile in hand where that's drawn on top, and not the one that it covers" {
  set_time_limit(120s)
  tab = open_game(bowl_1, all_firings()[..2])
  tab.click("1300 °C")
  fire_ring(tab, :highest)
  tab.click("1180 °C")
  tab.click(css(".shelf:nth-child(1) li:first-child button"))
  for (chosen, fired_at, name, likeness) in [
    ("1180 °C", "1240 °C", "chalky cobalt", "54%"),
    ("1300 °C", "1300 °C", "crystalline cobalt", "71%"),
  ] {
    tab.click(chosen)
    wait(100ms)
    seen = color_near(tab, chart, even, right: 2.0)
    click_chart(tab, even)
    wait(100ms)
    expect tab.texts(css(".inspector .recipe, .inspector .kinship b"))
      == ["A 34 · B 33 · C 33 at {fired_at}", likeness]
    expect tab.texts(css(".inspector h2")).join("").lower_ascii() == name
    expect color_near(tab, chart, even, right: 2.0) == seen
  }
}

test "the key covers none of the triangle at any width" {
  set_time_limit(120s)
  tab = open_studio()
  for width in [320, 390, 520, 560, 700, 720, 900, 1080, 1100, 1280, 1920] {
    tab.resize(width, 800)
    expect is_key_clear_of(tab, chart)
    expect not tab.overflows_horizontally(css("html, .key"))
  }
}
