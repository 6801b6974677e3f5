import test_tabs { BrowserTab, css, open_blank_tab, wait }
import ./helpers {
  fire_pot, fire_ring, load_shown, mix_shown, open_kiln, open_studio, rack_shown, tap, use_up_tiles,
}

with test_tabs

fn bowl_shown(tab: BrowserTab) -> Text { tab.texts(css(".bowl figcaption")).join("").lower_ascii() }

test "a game outlasts a reload, at every stage" {
  set_time_limit(120s)
  tab = open_studio()
  tap(tab, 20, 70, 10)
  tab.click("1180 °C")
  tab.reload()
  expect load_shown(tab) == ["20·70·10"] and tab.is_checked("1180 °C")

  use_up_tiles(tab)
  fired = rack_shown(tab)
  fire_pot(tab, 63, 18, "1240 °C")
  tab.reload()
  expect rack_shown(tab) == fired and tab.count(css(".score")) == 0
  open_kiln(tab)
  tab.reload()
  expect tab.texts(css(".score")) == ["64% like the bowl"]
  tab.click("Next bowl")
  expect tab.address() == "/?bowl=2" and tab.is_visible("Firing 1 of 4")
}

test "each bowl has its own game, and the page opens at the latest" {
  tab = open_studio()
  tap(tab, 20, 70, 10)
  tab.click("Another bowl")
  expect bowl_shown(tab) == "the potter’s bowl, no. 2 runny persimmon"
  expect load_shown(tab).is_empty() and mix_shown(tab) == "34% 33% 33%"
  tap(tab, 50, 25, 25)
  tab.back()
  expect tab.address() == "/?bowl=1" and load_shown(tab) == ["20·70·10"]
  tab.visit("/")
  expect tab.address() == "/?bowl=2" and load_shown(tab) == ["50·25·25"]
}

test "an address with no such bowl says so" {
  tab = open_studio(address: "/?bowl={each("0", "10000", "teapot")}")
  expect tab.address() == "/?bowl=1" and tab.has_text(css(".toast"), "There’s no such bowl.")
}

test "leaving in the middle of a firing fires nothing of the next bowl's" {
  tab = open_studio()
  tab.click("Fill around it")
  tab.click("Another bowl")
  tab.click("Fill around it")
  tab.click("Fire at 1240 °C")
  tab.back()
  wait(3s)
  expect rack_shown(tab).is_empty() and load_shown(tab).size == 6
}

test "leaving withdraws the question about the pot" {
  set_time_limit(120s)
  tab = open_studio()
  tab.click("Another bowl")
  use_up_tiles(tab)
  tab.click("Glaze and fire the pot")
  expect tab.is_visible("Fire it")
  tab.back()
  expect not tab.is_visible("Fire it")
}

test "two tabs share one game, and firing in both at once spends one firing" {
  (first, second) = (open_studio(), open_studio())
  tap(first, 20, 70, 10)
  second.click("Fill around it")
  expect load_shown(first) == load_shown(second) and load_shown(first)[0] == "20·70·10"
  first.click("Fire at 1240 °C")
  second.click("Fire at 1240 °C")
  wait(3s)
  expect rack_shown(first).size == 6 and rack_shown(second) == rack_shown(first)
}

test "a save that breaks the rules isn't played" {
  tab = open_blank_tab()
  tab.store(:local, "three-buckets-of-glaze", `{"games":[[1,{"load":[{"a":50,"b":50,"c":1}]}]]}`)
  tab.visit("/")
  expect load_shown(tab).is_empty()
  twice = `{"games":[[1,{"load":[{"a":50,"b":49,"c":1},{"a":50,"b":49,"c":1}]}]]}`
  tab.store(:local, "three-buckets-of-glaze", twice)
  expect load_shown(tab).is_empty()
  tab.store(:local, "three-buckets-of-glaze", `{"games":[[1,{"load":[{"a":50,"b":49,"c":1}]}]]}`)
  expect load_shown(tab) == ["50·49·1"]
}

test "the game can be played when nothing can be saved" {
  tab = open_studio()
  tab.set_storage_full(true)
  fire_ring(tab, "1270 °C")
  expect rack_shown(tab).size == 6
}
