import test_tabs { BrowserTab, css, role, wait }
import ./helpers {
  all_firings, blend_of, board, bowl_1, bowls_key, click_chart, cousin_blend, finished_bowl,
  fire_pot, fire_ring, her_blend, load_shown, mix_shown, open_game, open_kiln, open_studio,
  rack_shown, save_after, set_mix, use_up_tiles, written_firing,
}
import ./rules/blend

with test_tabs

fn bowl_shown(tab: BrowserTab) -> Text { tab.texts(css(".bowl figcaption")).join("").lower_ascii() }

test "a game outlasts a reload, at every stage" {
  set_time_limit(120s)
  tab = open_studio()
  click_chart(tab, blend_of(20, 70, 10))
  tab.click("1180 °C")
  tab.reload()
  expect load_shown(tab) == ["20·70·10"] and tab.is_checked("1180 °C")

  use_up_tiles(tab)
  fired = rack_shown(tab)
  fire_pot(tab, cousin_blend, :middle)
  tab.reload()
  expect rack_shown(tab) == fired and tab.count(css(".score")) == 0
  open_kiln(tab)
  tab.reload()
  expect tab.texts(css(".score")) == ["64% like the bowl"]
  tab.click("Next bowl")
  expect tab.address() == "/?bowl=2" and tab.is_visible("Firing 1 of 4")
}

// A test can't kill the browser, so this takes from :local what a kill would.
test "firings outlast a browser that's killed" {
  set_time_limit(120s)
  on_disk = save_after(bowl_1, all_firings()[..2])
  tab = open_studio(bowls: on_disk, area: :local)
  fire_ring(tab, :high)
  tab.store(:local, bowls_key, on_disk, is_heard: false)
  tab.reload()
  expect tab.texts(css(".shelf h3 span")) == ["1240 °C", "1270 °C"]
}

test "each bowl has its own game, and the page opens at the latest" {
  tab = open_studio()
  click_chart(tab, blend_of(20, 70, 10))
  tab.click("Another bowl")
  expect bowl_shown(tab) == "the potter’s bowl, no. 2 runny persimmon"
  expect load_shown(tab).is_empty() and mix_shown(tab) == "34% 33% 33%"
  click_chart(tab, blend_of(50, 25, 25))
  tab.back()
  expect tab.address() == "/?bowl=1" and load_shown(tab) == ["20·70·10"]
  tab.visit("/")
  expect tab.address() == "/?bowl=2" and load_shown(tab) == ["50·25·25"]
}

test "an address with no such bowl says so" {
  tab = open_studio(address: "/?bowl={each("0", "10000", "teapot")}")
  expect tab.address() == "/?bowl=1" and tab.has_text(css(".toast"), "There’s no such bowl.")
}

test "leaving in the middle of a firing fires nothing of the next bowl's" {
  tab = open_studio()
  tab.click("Fill around it")
  tab.click("Another bowl")
  tab.click("Fill around it")
  tab.click("Fire at 1240 °C")
  tab.back()
  wait(3s)
  expect rack_shown(tab).is_empty() and load_shown(tab).size == 6
}

test "leaving withdraws the question about the pot" {
  set_time_limit(120s)
  tab = open_studio()
  tab.click("Another bowl")
  use_up_tiles(tab)
  tab.click("Glaze and fire the pot")
  expect tab.is_visible("Fire it")
  tab.back()
  expect not tab.is_visible("Fire it")
}

test "two tabs share one game, and firing in both at once spends one firing" {
  (first, second) = (open_studio(), open_studio())
  click_chart(first, blend_of(20, 70, 10))
  second.click("Fill around it")
  expect load_shown(first) == load_shown(second) and load_shown(first)[0] == "20·70·10"
  first.click("Fire at 1240 °C")
  second.click("Fire at 1240 °C")
  wait(3s)
  expect rack_shown(first).size == 6 and rack_shown(second) == rack_shown(first)
  expect first.count(css(".toast")) == 0 and second.count(css(".toast")) == 0
}

test "a firing isn't spent at a heat that another tab chose after the press" {
  set_time_limit(120s)
  (first, second) = (open_studio(), open_studio())
  first.click("Fill around it")
  first.click("Fire at 1240 °C")
  second.click("1180 °C")
  wait(2s)
  expect rack_shown(first).is_empty() and first.is_enabled("Fire at 1180 °C")
  expect first.has_text(css(".toast"), "Another tab changed the tiles or the heat")
}

test "a save that breaks the rules isn't played" {
  tab = open_studio(bowls: `{"games":[[1,{"load":[{"a":50,"b":50,"c":1}]}]]}`)
  expect load_shown(tab).is_empty()
  twice = `{"games":[[1,{"load":[{"a":50,"b":49,"c":1},{"a":50,"b":49,"c":1}]}]]}`
  tab.store(:unsent, bowls_key, twice)
  expect load_shown(tab).is_empty()
  tab.store(:unsent, bowls_key, `{"games":[[1,{"load":[{"a":50,"b":49,"c":1}]}]]}`)
  expect load_shown(tab) == ["50·49·1"]
}

test "a save that can't be read is kept when the next move replaces it" {
  set_time_limit(120s)
  broken = `{"games":[[1,{"heat":"low"}],[2,{"is_opened":true}]]}`
  tab = open_studio(bowls: broken)
  expect tab.is_checked("1210 °C")
  tab.click("Add this mix")
  tab.click("Remove tile 1, A 34 · B 33 · C 33")
  expect tab.stored(:unsent, "{bowls_key}.replaced") == broken

  cut_short = broken[..20]
  other = open_studio(bowls: cut_short, browser: "other")
  expect other.is_checked("1240 °C")
  other.click("Add this mix")
  expect other.stored(:unsent, "{bowls_key}.unread") == cut_short
}

test "a game that can't be read doesn't take the other bowls' pots with it" {
  set_time_limit(120s)
  ended = save_after(bowl_1, finished_bowl())
  tab = open_studio(bowls: ended.replace(`"games":[`, `"games":[[2,{"heat":"blazing"}],`))
  expect tab.texts(css(".score")) == ["64% like the bowl"]
  tab.click("Next bowl")
  tab.click("Add this mix")
  tab.reload()
  tab.click("Your pots")
  expect tab.texts(css("dialog li")) == ["No. 1 A cousin, 64%", "No. 2 0 of 4 firings"]
}

test "the player is told of a save that can't be read, until a move replaces it" {
  set_time_limit(120s)
  tab = open_studio(bowls: each(`{"games":[[2,{"heat":"blazing"}]]}`, `{"games":[[1,{"he`))
  expect tab.has_text(css(".toast"), "couldn’t be read")
  tab.click("Add this mix")
  tab.reload()
  expect tab.count(css(".toast")) == 0

  // Another tab's writes bring one warning between them.
  for heat in ["blazing", "tepid"] {
    tab.store(:unsent, bowls_key, `{"games":[[2,{"heat":"?"}]]}`.replace("?", heat))
    expect tab.count(css(".toast")) == 1
  }
}

test "the game can be played when nothing can be saved" {
  tab = open_studio()
  tab.set_storage_full(true)
  fire_ring(tab, :high)
  expect rack_shown(tab).size == 6
  fire_ring(tab, :high)
  expect rack_shown(tab).size == 12
}

test "a tab whose save has failed goes on saying so after another tab saves" {
  set_time_limit(120s)
  (tab, other) = (open_studio(), open_studio())
  tab.set_storage_full(true)
  tab.click("Add this mix")
  tab.set_storage_full(false)
  other.click("1300 °C")
  tab.click("1180 °C")
  wait(10s)
  expect tab.has_text(role(:alert), "couldn't be saved") and other.count(role(:alert)) == 0
}

test "the question about the pot is withdrawn when another tab commits one" {
  set_time_limit(120s)
  first = open_game(bowl_1, all_firings())
  second = open_studio()
  set_mix(first, cousin_blend)
  set_mix(second, her_blend)
  first.click("Glaze and fire the pot")
  second.click("Glaze and fire the pot")
  first.click("Fire it")
  wait(4s)
  expect not second.is_visible("Fire it")
  expect second.texts(css(".kiln-side .recipe")) == ["A 63 · B 18 · C 19 at 1240 °C"]
}

test "a tab that missed the ending can't commit another pot" {
  set_time_limit(120s)
  tab = open_game(bowl_1, all_firings())
  ended = save_after(bowl_1, finished_bowl())
  set_mix(tab, her_blend)
  tab.click("Glaze and fire the pot")
  tab.store(:unsent, bowls_key, ended, is_heard: false)
  tab.click("Fire it")
  wait(4s)
  expect tab.stored(:unsent, bowls_key) == ended
  expect tab.texts(css(".score")) == ["64% like the bowl"]
}

test "a tab that missed the firings can't take them back, or fire a fifth" {
  set_time_limit(120s)
  tab = open_game(bowl_1, [:fill_load(blend.even)])
  tab.store(:unsent, bowls_key, save_after(bowl_1, all_firings()), is_heard: false)
  tab.click("Fire at 1240 °C")
  wait(2s)
  expect tab.stored(:unsent, bowls_key) == save_after(bowl_1, all_firings())
    and rack_shown(tab).size == 24
}

test "a tab that missed a firing doesn't spend the next on tiles that it never showed" {
  set_time_limit(120s)
  tab = open_game(bowl_1, all_firings()[..1])
  moved_on = save_after(bowl_1, all_firings()[..3])
  tab.store(:unsent, bowls_key, moved_on, is_heard: false)
  tab.click("Fire at 1240 °C")
  wait(2s)
  expect rack_shown(tab).size == 6 and tab.stored(:unsent, bowls_key) == moved_on
}

test "a finished bowl stays finished while others are played" {
  set_time_limit(120s)
  tab = open_game(bowl_1, finished_bowl())
  tab.click("Next bowl")
  fire_ring(tab, :middle)
  tab.visit("/?bowl=1")
  wait(1s)
  expect tab.texts(css(".score")) == ["64% like the bowl"] and rack_shown(tab).size == 24
  expect tab.count(board) == 0
}

// This is written out, since it has to be read as it is whatever the page comes to write.
const early_save = `{"games":[[187,{"firings":[`
  + "{written_firing},{written_firing},{written_firing},{written_firing}"
  + `],"load":[],"heat":"high","pot":{"blend":{"a":22,"b":60,"c":18},"heat":"high"},`
  + `"is_opened":true}]],"latest":187}`

test "a save from the first release shows the same bowl, tiles and score" {
  set_time_limit(120s)
  tab = open_studio(bowls: early_save, area: :local)
  expect tab.address() == "/?bowl=187"
  expect tab.texts(css(".secret, .score")) == ["A 21 · B 62 · C 17 at 1270 °C", "98% like the bowl"]
  expect tab.name_of(css(".shelf:last-child li:first-child button"))
    == "A 21 · B 62 · C 17 at 1270 °C: crystalline honey, a twin"
}

test "a save from the first release has the even mix, and outlasts the setting of one" {
  set_time_limit(120s)
  tab = open_studio(
    bowls: `{"games":[[7,{"firings":[` + written_firing + `]}]],"latest":7}`,
    area: :local,
  )
  expect mix_shown(tab) == "34% 33% 33%"
  set_mix(tab, her_blend)
  tab.visit("/")
  expect tab.address() == "/?bowl=7" and mix_shown(tab) == "61% 16% 23%"
  expect rack_shown(tab) == ["21·62·17", "100·0·0", "0·100·0", "0·0·100", "34·33·33", "25·60·15"]
}

test "the first move carries over the first release's good games, and leaves its text alone" {
  set_time_limit(120s)
  damaged = early_save.replace(`"games":[`, `"games":[[2,{"heat":"blazing"}],`)
  tab = open_studio(bowls: damaged, area: :local)
  expect tab.has_text(css(".toast"), "couldn’t be read")
  tab.click("Next bowl")
  tab.click("Add this mix")
  expect tab.stored(:local, bowls_key) == damaged

  tab.store(:local, bowls_key, none)
  tab.reload()
  tab.click("Your pots")
  expect tab.texts(css("dialog li")) == ["No. 187 A twin, 98%", "No. 188 0 of 4 firings"]
}
