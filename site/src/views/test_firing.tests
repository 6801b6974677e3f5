import random
import test_tabs { BrowserTab, css, wait }
import ../helpers {
  as_shown, cousin_blend, fire_ring, first_ring, load_shown, open_studio, rack_shown, set_mix,
}
import ../rules/recipe { Heat }

with test_tabs

test "tiles are added and removed, and only six can be fired" {
  tab = open_studio()
  expect tab.is_disabled("Load 6 more tiles")
  tab.click("Add this mix")
  expect tab.is_disabled("Add this mix")
  tab.type("Bucket A", "60")
  tab.click("Add this mix")
  expect load_shown(tab) == ["34·33·33", "60·33·7"]
  tab.click("Fill around it")
  expect load_shown(tab).size == 6 and tab.is_enabled("Fire at 1240 °C")
  tab.click("Remove tile 1, A 34 · B 33 · C 33")
  expect load_shown(tab)[0] == "60·33·7" and tab.is_disabled("Load 1 more tile")
}

test "a firing puts its tiles on the rack once, however often it's pressed" {
  tab = open_studio()
  tab.click("Fill around it")
  loaded = load_shown(tab)
  tab.click("1300 °C")
  tab.double_click("Fire at 1300 °C")
  expect tab.is_disabled("Firing…") and tab.is_disabled("1180 °C") and rack_shown(tab).is_empty()
  wait(4s)
  expect rack_shown(tab) == loaded and load_shown(tab).is_empty()
  expect tab.texts(css(".shelf h3")) == ["Firing 1 1300 °C", "Firing 2", "Firing 3", "Firing 4"]
  expect tab.is_visible("Firing 2 of 4")
}

test "there are four firings and no more" {
  set_time_limit(120s)
  tab = open_studio()
  for heat in [Heat.lowest, Heat.low, Heat.high, Heat.highest] {
    expect tab.is_visible("Fill around it")
    fire_ring(tab, heat)
  }

  expect rack_shown(tab).size == 24 and not tab.is_visible("Fill around it")
  expect tab.texts(css(".shelf h3 span")) == ["1180 °C", "1210 °C", "1270 °C", "1300 °C"]
}

test "a fill leaves out a blend that's been fired at the chosen heat" {
  set_time_limit(120s)
  tab = open_studio()
  fire_ring(tab, :middle)
  set_mix(tab, cousin_blend)
  tab.click("Fill around it")
  expect load_shown(tab) == ["79·10·11", "68·2·30", "50·16·34", "50·33·17", "68·29·3", "62·18·20"]
}

test "a fill keeps a blend that's only been fired at another heat" {
  set_time_limit(120s)
  tab = open_studio()
  fire_ring(tab, :middle)
  set_mix(tab, cousin_blend)
  tab.click("1270 °C")
  tab.click("Fill around it")
  expect load_shown(tab) == ["63·18·19", "79·10·11", "68·2·30", "50·16·34", "50·33·17", "68·29·3"]
  tab.click("Fire at 1270 °C")
  wait(2s)
  tab.click(css(".shelf:nth-child(2) li:first-child button"))
  expect tab.texts(css(".inspector p"))
    == ["A 63 · B 18 · C 19 at 1270 °C", "A sister to the bowl, at 79%"]
}

fn tile_in(slot: Int) -> Text { css(".load li:nth-child({slot}) button") }

test "a double click removes one tile, and a click a second later removes the next" {
  tab = open_studio()
  tab.click("Fill around it")
  expect load_shown(tab) == as_shown(first_ring)
  tab.double_click(tile_in(2))
  expect load_shown(tab) == ["34·33·33", "43·5·52", "11·30·59", "11·59·30", "43·52·5"]
  wait(1s)

  // A test can't make a double click this slow, so it looks for what would let one through.
  expect tab.attribute(tile_in(2), "data-allow-double-press") is not none
  tab.click(tile_in(2))
  expect load_shown(tab) == ["34·33·33", "11·30·59", "11·59·30", "43·52·5"]
}

type Way = click | double_click | tap | double_tap | enter | space

fn press_tile(tab: BrowserTab, way: Way, slot: Int) {
  match way {
    :click => tab.click(tile_in(slot))
    :double_click => tab.double_click(tile_in(slot))
    :tap => tab.tap(tile_in(slot))
    :double_tap => for _ in 0..2 {
      tab.finger_down(css(".load li:nth-child({slot})"), 20.0, 30.0)
      tab.finger_up()
      wait(150ms)
    }
    :enter | :space => tab.press_in(tile_in(slot), way.name)
  }
}

// No time passes between presses, unless the pointer presses one place twice running.
fn check_presses(presses: [(Way, Int)]) {
  tab = open_studio()
  var left = List<Text>(), last_pointed: Int? = none
  for (way, wanted) in presses {
    if left.is_empty() {
      tab.click("Fill around it")
      left = load_shown(tab)
      last_pointed = none
    }

    slot = min(wanted, left.size)
    if way is not :enter | :space {
      if last_pointed == slot { wait(1s) }
      last_pointed = slot
    }

    press_tile(tab, way, slot)
    left.remove(slot - 1)
    expect load_shown(tab) == left
  }
}

// Opening a tab is slow, so there are a few long runs.
test "each press, single or double, removes just the tile that it began on" {
  set_time_limit(120s)
  var rng = random.new(each(0..4)), presses = List<(Way, Int)>()
  for _ in 0..36 {
    presses.push((Way.all[rng.below(Way.all.size)], rng.between(1, 6)))
  }

  check_presses(presses)
}

test "quick presses on different places all count, even on coming back to the first" {
  set_time_limit(120s)
  way = each(Way.click, Way.tap, Way.double_click, Way.double_tap)
  check_presses([(way, 2), (way, 3), (way, 2), (way, 1), (way, 2), (way, 1)])
}

test "the focus keeps its place in the load, so each quick key removes the next tile" {
  set_time_limit(120s)
  tab = open_studio()
  tab.click("Fill around it")
  tab.click(tile_in(2))
  for key in ["enter", "enter", "space"] { tab.press(key) }
  expect load_shown(tab) == ["34·33·33", "43·52·5"] and tab.is_focused(tile_in(2))
  tab.press("enter")
  expect load_shown(tab) == ["34·33·33"] and tab.is_focused(css("[aria-label='The kiln']"))
}
