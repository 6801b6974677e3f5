// Finding a set, choosing among its bowls, and testing for them.
import test_tabs { BrowserTab, css, role, wait }
import ./helpers {
  all_firings, blend_of, bowl_1, bowls_key, choose, finished_bowl, fire_ring, load_shown, mix_shown,
  open_game, open_studio, point_at, rack_shown, save_after, set_1, set_mix, sets_key,
  written_firing,
}

with test_tabs

test "a set opens at its glossy bowl, and each of its bowls remembers its own mix" {
  set_time_limit(120s)
  tab = open_studio()
  tab.click("Try a set")
  expect tab.address() == "/?set=1" and tab.is_checked("The glossy bowl")
  expect tab.texts(css(".bowls .finish-name")).map(name => name.lower_ascii())
    == ["glossy plum", "runny oxblood", "crystalline honey"]
  expect tab.is_visible("She fired all three together, at one heat.")
  set_mix(tab, blend_of(20, 70, 10))
  choose(tab, "runny")
  expect mix_shown(tab) == "34% 33% 33%"
  set_mix(tab, blend_of(10, 10, 80))
  tab.reload()
  expect tab.is_checked("The glossy bowl") and mix_shown(tab) == "20% 70% 10%"
  choose(tab, "runny")
  expect mix_shown(tab) == "10% 10% 80%"

  tab.click("Another bowl")
  expect tab.address() == "/?bowl=1" and mix_shown(tab) == "34% 33% 33%"
  tab.click("Your pots")
  expect tab.has_text(css("dialog"), "The shelf is bare.")
  expect tab.stored(:unsent, sets_key) is none and tab.stored(:unsent, bowls_key) is none
  tab.back()
  expect tab.is_checked("The glossy bowl") and mix_shown(tab) == "20% 70% 10%"
  tab.visit("/?set=2")
  expect mix_shown(tab) == "34% 33% 33%"
}

fn in_hand(tab: BrowserTab) -> List<Text> { tab.texts(css(".inspector :is(p, li)")) }

fn dots_shown(tab: BrowserTab) -> List<Int> {
  List.filled_by(6, i => tab.count(css(".rack li:nth-child({i + 1}) .dots i")))
}

test "the gauges, the dots and the advice speak of the chosen bowl" {
  set_time_limit(120s)
  tab = open_game(set_1, all_firings()[..2])
  saved = tab.stored(:unsent, sets_key)
  expect in_hand(tab) == [
    "A 63 · B 18 · C 19 at 1240 °C", "A cousin to the glossy bowl, at 74%",
    "glossy 74%", "runny 56%", "crystalline 0%",
  ]
  expect dots_shown(tab) == [0, 1, 0, 0, 0, 0] and tab.texts(css(".note"))[3] == "Should be glossy"
  expect tab.has_text(css(".advice"), "the glossy bowl")

  // Until one is picked up, the tile in hand is the chosen bowl's best.
  tab.press_in("The glossy bowl", "right")
  expect in_hand(tab)[..2]
    == ["A 34 · B 33 · C 33 at 1240 °C", "A cousin to the runny bowl, at 74%"]
  expect dots_shown(tab) == [1, 0, 0, 0, 0, 1] and tab.has_text(css(".advice"), "the runny bowl")

  tab.click("A 43 · B 52 · C 5 at 1240 °C: runny persimmon, a cousin")
  expect tab.texts(css(".note"))[3] == "Matches"
  choose(tab, "crystalline")
  expect in_hand(tab) == [
    "A 43 · B 52 · C 5 at 1240 °C",
    "A stranger to the crystalline bowl, at 46%",
    "glossy 31%",
    "runny 73%",
    "crystalline 46%",
  ]
  expect dots_shown(tab) == [0, 0, 0, 0, 1, 0]
  expect tab.texts(css(".note"))[3] == "Should be crystalline"
  expect tab.stored(:unsent, sets_key) == saved
}

test "the three bowls share the load, the heat and the firings" {
  set_time_limit(120s)
  tab = open_studio(address: "/?set=1")
  tab.click("1210 °C")
  choose(tab, "runny")
  set_mix(tab, blend_of(47, 39, 14))
  tab.click("Add this mix")
  choose(tab, "crystalline")
  tab.click("Fill around it")
  expect load_shown(tab)[..2] == ["47·39·14", "34·33·33"]
  tab.click("Fire at 1210 °C")
  choose(tab, "glossy")
  wait(2s)
  expect rack_shown(tab).size == 6 and not tab.has_text(css(".advice"), "twin")
  choose(tab, "runny")
  expect tab.has_text(css(".advice"), "You’ve fired a twin of the runny bowl!")
}

test "choosing a bowl calls off a drag, so that it sets neither mix" {
  set_time_limit(120s)
  tab = open_studio(address: "/?set=1")
  point_at(tab, blend_of(80, 10, 10))
  tab.pointer_down()
  tab.press_in("The glossy bowl", "right")
  point_at(tab, blend_of(70, 20, 10))
  tab.pointer_up()
  expect mix_shown(tab) == "34% 33% 33%" and load_shown(tab).is_empty()
  choose(tab, "glossy")
  expect mix_shown(tab) == "34% 33% 33%"
}

test "two tabs each keep their own three mixes, and a reload gets those that were set last" {
  set_time_limit(120s)
  (first, second) = (open_studio(address: "/?set=1"), open_studio(address: "/?set=1"))
  choose(second, "runny")
  set_mix(second, blend_of(10, 10, 80))
  choose(first, "runny")
  expect mix_shown(first) == "34% 33% 33%"
  first.reload()
  choose(first, "runny")
  expect mix_shown(first) == "10% 10% 80%"
}

test "with no address, or a bad one, the page opens at what was last played" {
  set_time_limit(120s)
  tab = open_studio(address: "/?bowl=2")
  fire_ring(tab, :middle)
  bowls = tab.stored(:unsent, bowls_key)
  tab.visit("/?set=5")
  fire_ring(tab, :middle)
  tab.visit("/")
  expect tab.address() == "/?set=5" and rack_shown(tab).size == 6
  expect tab.stored(:unsent, bowls_key) == bowls
  for (bad, missing) in [
    ("set=0", "set"), ("set=1000", "set"), ("set=x", "set"), ("bowl=0", "bowl"),
    ("bowl=0&set=3", "bowl"),
  ] {
    tab.visit("/?{bad}")
    expect tab.address() == "/?set=5" and tab.has_text(css(".toast"), "There’s no such {missing}.")
  }

  tab.visit("/?bowl=7&set=3")
  expect tab.has_text(css(".bowl small"), "7") and tab.count(css(".bowls, .toast")) == 0
  tab.click("Add this mix")
  tab.visit("/?set=999")
  set_mix(tab, blend_of(20, 70, 10))
  tab.visit("/")
  expect tab.address() == "/?bowl=7"
}

// This is written out, since it has to be read as it is whatever the page comes to write.
const save_before_sets = `{"games":[[1,{"firings":[],"load":[],"heat":"low","is_opened":false}],`
  + `[9,{"firings":[],"load":[{"a":20,"b":70,"c":10}],"heat":"high","is_opened":false}]],"latest":9}`

test "a save from before sets opens at its latest bowl, and a set leaves its text alone" {
  set_time_limit(120s)
  tab = open_studio(bowls: save_before_sets)
  expect tab.address() == "/?bowl=9" and load_shown(tab) == ["20·70·10"]
  tab.click("Try a set")
  expect load_shown(tab).is_empty() and tab.is_checked("1240 °C")
  fire_ring(tab, :highest)
  expect tab.stored(:unsent, bowls_key) == save_before_sets

  // A tab from before sets may still be open, and write the bowls back.
  tab.store(:unsent, bowls_key, save_before_sets.replace("low", "middle"))
  tab.reload()
  expect rack_shown(tab).size == 6
}

test "inside a set, another bowl is the first that's unfinished" {
  set_time_limit(120s)
  ended = save_after(bowl_1, finished_bowl())
  tab = open_studio(address: "/?set=7", bowls: ended)
  tab.click("Another bowl")
  expect tab.address() == "/?bowl=2"
}

test "leaving a set in the middle of a firing fires nothing of the bowl with its number" {
  set_time_limit(120s)
  tab = open_studio()
  tab.click("Fill around it")
  tab.click("Try a set")
  tab.click("Fill around it")
  tab.click("Fire at 1240 °C")
  tab.back()
  wait(3s)
  expect rack_shown(tab).is_empty() and load_shown(tab).size == 6
}

test "a set that can't be read is reported, kept, and costs no other game" {
  set_time_limit(120s)
  tab = open_studio(address: "/?set=2", bowls: save_after(bowl_1, all_firings()[..2]))
  damaged =
    save_after(:set(2), all_firings()[..2]).replace(`"games":[`, `"games":[[1,{"is_opened":true}],`)
  tab.store(:unsent, sets_key, damaged, is_heard: false)
  tab.reload()
  expect tab.has_text(css(".toast"), "couldn’t be read") and rack_shown(tab).size == 6
  tab.click("Try a set")
  tab.click("Add this mix")
  expect tab.address() == "/?set=1" and tab.stored(:unsent, "{sets_key}.replaced") == damaged
  tab.click("Another bowl")
  expect rack_shown(tab).size == 6
}

test "a set can be played when nothing can be saved, and the page says so" {
  set_time_limit(120s)
  tab = open_studio(address: "/?set=1")
  tab.set_storage_full(true)
  choose(tab, "runny")
  set_mix(tab, blend_of(20, 70, 10))
  for _ in 0..2 { fire_ring(tab, :high) }
  expect rack_shown(tab).size == 12 and tab.has_text(role(:alert), "couldn't be saved")
  tab.click("Another bowl")
  expect mix_shown(tab) == "34% 33% 33%"
  tab.back()
  choose(tab, "runny")
  expect mix_shown(tab) == "20% 70% 10%"
}

test "two tabs share a set, and firing in both at once spends one firing" {
  set_time_limit(120s)
  (first, second) = (open_game(set_1, all_firings()[..1]), open_studio(address: "/?set=1"))
  choose(second, "runny")
  first.click("Fire at 1240 °C")
  second.click("Fire at 1240 °C")
  wait(3s)
  expect rack_shown(first).size == 6 and rack_shown(second) == rack_shown(first)
  expect first.is_checked("The glossy bowl") and second.is_checked("The runny bowl")
}

// This is written out, since it has to be read as it is whatever the page comes to write.
const first_saved_set = `{"games":[[1,{"tests":{"firings":[`
  + "{written_firing},{written_firing},{written_firing},{written_firing}"
  + `],"load":[],"heat":"low","is_opened":false},"pots":{"blends":[{"a":47,"b":39,"c":14},`
  + `{"a":47,"b":39,"c":14},{"a":13,"b":70,"c":17}],"heat":"low"},"is_opened":true}]],"latest":1}`

test "a set that was saved by the first release with sets shows the same scores" {
  set_time_limit(120s)
  tab = open_studio(address: "/?set=1")
  tab.store(:unsent, sets_key, first_saved_set)
  expect tab.texts(css(".pot b")) == ["50%", "100%", "100%"]
}

test "the three bowls stand side by side at any width" {
  set_time_limit(120s)
  tab = open_game(set_1, all_firings()[..2])
  for width in [320, 390, 704, 760, 1080, 1100, 1920] {
    tab.resize(width, 800)
    [left, middle, right] = tab.bounding_boxes(css(".bowls canvas")) else panic("there are three")
    expect left.y == middle.y == right.y and left.width >= 90.0
    expect left.x + left.width <= middle.x and middle.x + middle.width <= right.x
    expect not tab.overflows_horizontally(css("html, .panel, .bowls label"))
  }
}
