// The Undo button, in one tab and in two.
import test_tabs { BrowserTab, css, wait }
import ./helpers {
  as_shown, blend_of, bowls_key, choose, click_chart, cousin_blend, fire_ring, first_ring,
  load_shown, mix_shown, open_studio, point_at, rack_shown, set_mix, sets_key,
}
import ./rules/blend { Blend }

with test_tabs

fn drag(tab: BrowserTab, from: Blend, to: Blend) {
  point_at(tab, from)
  tab.pointer_down()
  point_at(tab, to)
  tab.pointer_up()
}

test "a fill is undone whole, and its game stays in Your pots" {
  set_time_limit(120s)
  tab = open_studio()
  expect tab.is_disabled("Undo")
  tab.click("Fill around it")
  tab.click("Undo")
  expect load_shown(tab).is_empty() and tab.is_disabled("Undo")
  tab.click("Your pots")
  expect tab.texts(css("dialog li")) == ["No. 1 0 of 4 firings"]
}

test "a removed tile comes back to its place, and a fill leaves the tile that was there before" {
  set_time_limit(120s)
  tab = open_studio()
  click_chart(tab, blend_of(20, 70, 10))
  set_mix(tab, blend_of(34, 33, 33))
  tab.click("Fill around it")
  filled: List<Text> = ["20·70·10", "34·33·33", "63·18·19", "43·5·52", "11·30·59", "11·59·30"]
  expect load_shown(tab) == filled
  tab.click("Remove tile 3, A 63 · B 18 · C 19")
  tab.click("Undo")
  expect load_shown(tab) == filled
  tab.click("Undo")
  expect load_shown(tab) == ["20·70·10"] and mix_shown(tab) == "34% 33% 33%"
}

test "a heat and a drag are steps, and a press that changes nothing isn't" {
  set_time_limit(120s)
  tab = open_studio()
  tab.click("Fill around it")
  drag(tab, cousin_blend, blend_of(80, 10, 10))
  tab.click("1300 °C")
  click_chart(tab, blend_of(34, 33, 33))
  drag(tab, blend_of(43, 5, 52), blend_of(11, 30, 59))
  click_chart(tab, blend_of(5, 90, 5))
  tab.click("Undo")
  expect tab.is_checked("1240 °C") and load_shown(tab)[1] == "80·10·10"
  tab.click("Undo")
  expect load_shown(tab) == as_shown(first_ring) and mix_shown(tab) == "5% 90% 5%"
}

test "the heat of a recipe that's used is undone, and its mix and the rack are left" {
  set_time_limit(120s)
  tab = open_studio()
  fire_ring(tab, :middle)
  tab.click("1300 °C")
  tab.click("Use this recipe")
  expect mix_shown(tab) == "63% 18% 19%" and tab.is_checked("1240 °C")
  tab.click("Fill around it")
  tab.click(css(".rack li:nth-child(4) button"))
  tab.click("Undo")
  expect load_shown(tab).is_empty() and tab.is_checked("1240 °C")
  tab.click("Undo")
  expect tab.is_checked("1300 °C") and mix_shown(tab) == "63% 18% 19%"
  expect rack_shown(tab) == as_shown(first_ring)
  expect tab.texts(css(".inspector .recipe")) == ["A 11 · B 30 · C 59 at 1240 °C"]
}

test "in a set, the chosen bowl and the mixes are left, and what's undone is saved" {
  set_time_limit(120s)
  tab = open_studio(address: "/?set=1")
  choose(tab, "runny")
  set_mix(tab, blend_of(47, 39, 14))
  tab.click("Fill around it")
  choose(tab, "crystalline")
  tab.click("Undo")
  expect load_shown(tab).is_empty() and tab.is_checked("The crystalline bowl")
  choose(tab, "runny")
  expect mix_shown(tab) == "47% 39% 14%" and tab.is_disabled("Undo")
  tab.reload()
  expect load_shown(tab).is_empty()
  tab.click("Your pots")
  expect tab.texts(css("dialog li")) == ["Set no. 1 0 of 4 firings"]
}

test "the steps are forgotten on leaving for another game, and on a reload" {
  set_time_limit(120s)
  tab = open_studio()
  tab.click("Fill around it")
  tab.click(each("Another bowl", "Try a set"))
  expect tab.is_disabled("Undo")
  tab.back()
  expect load_shown(tab) == as_shown(first_ring) and tab.is_disabled("Undo")
  tab.click("Remove tile 1, A 34 · B 33 · C 33")
  expect tab.is_enabled("Undo")
  tab.reload()
  expect load_shown(tab).size == 5 and tab.is_disabled("Undo")
}

test "a link to the open game doesn't leave it" {
  set_time_limit(120s)
  tab = open_studio(address: "/?set=1")
  tab.click("Fill around it")
  tab.click("Try a set")
  tab.click("Undo")
  expect load_shown(tab).is_empty()
}

test "Undo is disabled while the kiln is hot, and stops at the firing" {
  set_time_limit(120s)
  tab = open_studio(address: each("/?bowl=1", "/?set=1"))
  tab.click("Fill around it")
  tab.click("1270 °C")
  tab.click("Fire at 1270 °C")
  expect tab.is_disabled("Undo")
  wait(2s)
  expect tab.is_disabled("Undo")
  tab.click("Add this mix")
  tab.click("Undo")
  expect tab.is_disabled("Undo") and load_shown(tab).is_empty()
  expect rack_shown(tab) == as_shown(first_ring) and tab.is_checked("1270 °C")
}

test "each quick press takes back a step, by the pointer or a key" {
  set_time_limit(120s)
  tab = open_studio()
  for heat in ["1180 °C", "1210 °C", "1270 °C", "1300 °C"] { tab.click(heat) }
  tab.double_click("Undo")
  expect tab.is_checked("1210 °C")
  for key in ["enter", "space"] { tab.press(key) }
  expect tab.is_checked("1240 °C") and tab.is_disabled("Undo")
  tab.press("tab")
  expect tab.is_focused("Add this mix")
}

test "steps are undone when nothing can be saved" {
  set_time_limit(120s)
  tab = open_studio()
  tab.click("Add this mix")
  tab.set_storage_full(true)
  tab.click("Fill around it")
  tab.click("1300 °C")
  for _ in 0..2 { tab.click("Undo") }
  expect load_shown(tab) == ["34·33·33"] and tab.is_checked("1240 °C")
}

const games = [("/?bowl=1", bowls_key), ("/?set=1", sets_key)]

test "another tab's change is never taken back, and ends this tab's steps" {
  set_time_limit(120s)
  (address, _) = games[each(0, 1)]
  (first, second) = (open_studio(address: address), open_studio(address: address))
  first.click("Fill around it")
  expect second.is_disabled("Undo")
  second.click("Remove tile 1, A 34 · B 33 · C 33")
  expect load_shown(first) == as_shown(first_ring[1..]) and first.is_disabled("Undo")
  first.click("1270 °C")
  first.click("Undo")
  for tab in [first, second] {
    expect load_shown(tab) == as_shown(first_ring[1..]) and tab.is_checked("1240 °C")
    expect tab.is_disabled("Undo")
  }
}

test "the steps stay forgotten when another tab undoes its change" {
  set_time_limit(120s)
  (first, second) = (open_studio(), open_studio())
  first.click("Fill around it")
  second.click("1300 °C")
  second.click("Undo")
  expect load_shown(first) == as_shown(first_ring) and first.is_checked("1240 °C")
  expect first.is_disabled("Undo") and second.is_disabled("Undo")
}

test "tabs on different games each keep their steps, and undo only their own" {
  set_time_limit(120s)
  tabs = ["bowl=1", "bowl=2", "set=1", "set=2"].map(name => open_studio(address: "/?{name}"))
  for tab in tabs { tab.click("Fill around it") }
  for undone, pressed in tabs {
    pressed.click("Undo")
    for i, tab in tabs {
      expect load_shown(tab).size == if i <= undone { 0 } else { 6 }
    }
  }
}

// Saves what a tab would that edited the text this way, without the page hearing of it.
fn change_unheard(tab: BrowserTab, key: Str, from: Str, to: Str) -> Text {
  saved = tab.stored(:unsent, key) else panic("a move has been made")
  expect saved.contains(from)
  changed = saved.replace(from, to)
  tab.store(:unsent, key, changed, is_heard: false)
  changed
}

test "a tab that missed another's change takes nothing back" {
  set_time_limit(120s)
  (address, key) = games[each(0, 1)]
  tab = open_studio(address: address)
  tab.click("Add this mix")
  tab.click("Fill around it")
  theirs = change_unheard(tab, key, `"middle"`, `"low"`)
  tab.click("Undo")
  expect tab.stored(:unsent, key) == theirs and tab.is_disabled("Undo")
  expect load_shown(tab) == as_shown(first_ring) and tab.is_checked("1210 °C")
}

test "a step after a missed change is undone only as far as that change" {
  set_time_limit(120s)
  (address, key) = games[each(0, 1)]
  tab = open_studio(address: address)
  tab.click("Add this mix")
  theirs = change_unheard(tab, key, `"middle"`, `"low"`)
  tab.click("Fill around it")
  tab.click("Undo")
  expect tab.stored(:unsent, key) == theirs and tab.is_disabled("Undo")
}

test "a missed change to another game costs no steps, and isn't taken back" {
  set_time_limit(120s)
  (address, key) = games[each(0, 1)]
  tab = open_studio(address: address)
  tab.click("Add this mix")
  _ = change_unheard(tab, key, `"games":[`, `"games":[[2,{}],`)
  tab.click("Fill around it")
  _ = change_unheard(tab, key, `"games":[`, `"games":[[3,{}],`)
  for _ in 0..2 { tab.click("Undo") }
  expect load_shown(tab).is_empty()
  tab.reload()
  tab.click("Your pots")
  expect tab.count(css("dialog li")) == 3
}

test "a tab whose save has failed doesn't undo over another tab's move" {
  set_time_limit(120s)
  (tab, other) = (open_studio(), open_studio())
  tab.click("Add this mix")
  tab.set_storage_full(true)
  tab.click("Fill around it")
  tab.set_storage_full(false)
  other.click("1300 °C")
  tab.click("Undo")
  wait(10s)
  other.reload()
  expect load_shown(other) == ["34·33·33"] and other.is_checked("1300 °C")
}
