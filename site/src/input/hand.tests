import test_tabs { css, wait }
import ../helpers {
  blend_of, board, click_chart, fire_ring, load_shown, mix_shown, open_studio, point_at, rack_shown,
  spot, spot_outside,
}

with test_tabs

test "a click adds a tile of the blend under it, and a second click adds no more" {
  tab = open_studio()
  point_at(tab, blend_of(20, 70, 10))
  expect tab.texts(css(".readout")) == ["A 20 · B 70 · C 10"] and mix_shown(tab) == "34% 33% 33%"
  click_chart(tab, blend_of(20, 70, 10))
  click_chart(tab, blend_of(21, 69, 10))
  click_chart(tab, blend_of(0, 0, 100))
  expect load_shown(tab) == ["20·70·10", "0·0·100"] and mix_shown(tab) == "0% 0% 100%"
}

test "a click beside the triangle does nothing" {
  tab = open_studio()
  (x, y) = spot_outside(tab, board, 60, -25, 65)
  tab.point_at(board, x, y)
  tab.pointer_down()
  tab.pointer_up()
  expect load_shown(tab).is_empty() and mix_shown(tab) == "34% 33% 33%"
}

test "a seventh tile is refused, with a reason" {
  tab = open_studio()
  tab.click("Fill around it")
  loaded = load_shown(tab)
  click_chart(tab, blend_of(90, 5, 5))
  click_chart(tab, blend_of(5, 90, 5))
  expect load_shown(tab) == loaded and tab.count(css(".toast")) == 1
  expect tab.has_text(css(".toast"), "The kiln holds six tiles.")
}

test "a tile is dragged, and stops at the edge" {
  tab = open_studio()
  click_chart(tab, blend_of(20, 70, 10))
  click_chart(tab, blend_of(50, 25, 25))
  point_at(tab, blend_of(20, 70, 10))
  tab.pointer_down()
  (x, y) = spot_outside(tab, board, -10, 45, 65)
  tab.point_at(board, x, y)
  tab.pointer_up()
  expect load_shown(tab) == ["0·40·60", "50·25·25"]
}

test "a tile that's dropped on another goes back" {
  tab = open_studio()
  click_chart(tab, blend_of(20, 70, 10))
  click_chart(tab, blend_of(50, 25, 25))
  tab.pointer_down()
  point_at(tab, blend_of(20, 70, 10))
  tab.pointer_up()
  expect load_shown(tab) == ["20·70·10", "50·25·25"]
}

test "Escape calls off a drag" {
  tab = open_studio()
  click_chart(tab, blend_of(20, 70, 10))
  tab.pointer_down()
  point_at(tab, blend_of(50, 25, 25))
  tab.press("escape")
  tab.pointer_up()
  expect load_shown(tab) == ["20·70·10"] and mix_shown(tab) == "20% 70% 10%"
}

test "a second finger is ignored, and an interrupted touch adds nothing" {
  tab = open_studio()
  (first, second) = (spot(tab, board, blend_of(20, 70, 10)), spot(tab, board, blend_of(50, 25, 25)))
  tab.finger_down(board, first.0, first.1)
  tab.finger_down(board, second.0, second.1, finger: 2)
  tab.finger_up(finger: 2)
  expect mix_shown(tab) == "20% 70% 10%"
  tab.cancel_touch()
  expect load_shown(tab).is_empty() and mix_shown(tab) == "34% 33% 33%"

  tab.finger_down(board, first.0, first.1)
  tab.finger_move(board, second.0, second.1)
  tab.finger_up()
  expect load_shown(tab) == ["50·25·25"]
}

test "the load can't be moved while it's firing" {
  tab = open_studio()
  tab.click("Fill around it")
  tab.click("Fire at 1240 °C")
  point_at(tab, blend_of(34, 33, 33))
  tab.pointer_down()
  point_at(tab, blend_of(80, 10, 10))
  wait(2s)
  tab.pointer_up()
  expect rack_shown(tab)[0] == "34·33·33" and load_shown(tab).is_empty()
}

test "a tap on a fired tile takes up its blend, and adds nothing" {
  tab = open_studio()
  fire_ring(tab, :middle)
  click_chart(tab, blend_of(64, 18, 18))
  expect mix_shown(tab) == "63% 18% 19%" and load_shown(tab).is_empty()
}

test "the keyboard moves the mix and adds tiles" {
  tab = open_studio()
  tab.focus(board)
  for key in ["up", "up", "ctrl+up", "right", "enter", "enter"] { tab.press(key) }
  expect load_shown(tab) == ["36·31·33"]
}
