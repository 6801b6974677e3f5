// Longer walks through the page, each of which crosses several of its parts.
import test_tabs { BrowserTab, css, wait }
import ./helpers {
  all_firings, as_shown, blend_of, board, bowl_1, choose, finished_bowl, fire_ring, first_ring,
  her_crystalline, her_runny, her_set, is_marked, load_shown, map, mix_pots, mix_shown, open_game,
  open_kiln, open_studio, point_at, pots_of, set_mix, use_up_tiles,
}

with test_tabs

fn tile_in_hand(tab: BrowserTab) -> List<Text> { tab.texts(css(".inspector :is(h2, p)")) }

test "README.md's example makes a pot that's 97% like the first bowl" {
  set_time_limit(120s)
  tab = open_studio()
  fire_ring(tab, :middle)
  expect tile_in_hand(tab)
    == ["Glossy turquoise", "A 63 · B 18 · C 19 at 1240 °C", "A cousin to the bowl, at 64%"]

  tab.click("Use this recipe")
  tab.click("1300 °C")
  for (recipe, likeness) in [
    ("A 63 · B 18 · C 19", 93), ("A 57 · B 17 · C 26", 95), ("A 61 · B 15 · C 24", 97),
  ] {
    fire_ring(tab, :highest)
    expect tile_in_hand(tab)
      == ["Crystalline turquoise", "{recipe} at 1300 °C", "A twin to the bowl, at {likeness}%"]
    tab.click("Use this recipe")
  }

  tab.click("Glaze and fire the pot")
  tab.click("Fire it")
  wait(4s)
  open_kiln(tab)
  expect tab.texts(css(".score")) == ["97% like the bowl"]
}

test "a set's scores wait for the door, and are then shown, judged and copied" {
  set_time_limit(240s)
  tab = open_studio(address: "/?set=1")
  use_up_tiles(tab)
  mix_pots(tab, [blend_of(60, 25, 15), her_runny, her_crystalline], :low)
  tab.click("Glaze and fire the pots")
  tab.click("Fire them")
  wait(4s)
  tab.click("Open the kiln")
  wait(1s)
  expect not tab.screen().contains("82%")
  wait(4s)
  expect tab.screen().contains("82%") and tab.texts(css(".pot b")) == ["82%", "100%", "100%"]
  expect tab.texts(css(".advice"))[0].starts_with("The set is a sister.")
  tab.click("Copy result")
  expect (tab.copied() else "").lines().has("My set was a sister: 82%, 100% and 100%.")
}

test "leaving while the door comes down holds back nothing, in the next bowl or on coming back" {
  set_time_limit(120s)
  tab = open_studio()
  use_up_tiles(tab)
  tab.click("Use this recipe")
  tab.click("Glaze and fire the pot")
  tab.click("Fire it")
  wait(4s)
  tab.click("Open the kiln")
  wait(1s)
  tab.click("Another bowl")
  expect tab.address() == "/?bowl=2" and tab.texts(css(".advice"))[0].starts_with("Pick six blends")
  tab.back()
  expect tab.texts(css(".secret, .score")) == ["A 61 · B 16 · C 23 at 1300 °C", "64% like the bowl"]
}

test "the last bowl is followed by the first, and so is the last set" {
  set_time_limit(120s)
  bowl = open_game(:bowl(9999), finished_bowl())
  bowl.click("Next bowl")
  expect bowl.address() == "/?bowl=1"

  set = open_game(:set(999), all_firings() + [pots_of(her_set, :low), :open_kiln])
  set.click("Next set")
  expect set.address() == "/?set=1"
}

test "a set's unsaved mix is warned of in another game, until a move there saves it" {
  set_time_limit(120s)
  tab = open_studio(address: "/?set=1")
  tab.set_storage_full(true)
  choose(tab, "runny")
  set_mix(tab, blend_of(20, 70, 10))
  expect tab.texts(css(".unsaved b")) == ["A mix isn’t saved."]
  tab.set_storage_full(false)
  tab.click("Another bowl")
  expect tab.texts(css(".unsaved b")) == ["A mix isn’t saved."]
  tab.click("1300 °C")
  expect not tab.is_visible(css(".unsaved"))

  tab.visit("/?set=1")
  expect tab.is_checked("The glossy bowl") and mix_shown(tab) == "34% 33% 33%"
  choose(tab, "runny")
  expect mix_shown(tab) == "20% 70% 10%"
}

test "on the hidden map, the arrow keys carry on from the mouse, and mark their place" {
  set_time_limit(120s)
  tab = open_game(bowl_1, finished_bowl())
  tab.click("The hidden map")
  tab.focus(map)
  point_at(tab, blend_of(50, 25, 25), triangle: map)
  expect tab.is_checked("1300 °C") and tab.count(css(".probe")) == 0
  expect tab.texts(css(".readout")) == ["A 50 · B 25 · C 25 glossy turquoise"]
  tab.press("left")
  expect tab.texts(css(".readout")) == ["A 50 · B 26 · C 24 glossy turquoise"]
  expect is_marked(tab, blend_of(50, 26, 24))
}

test "a right click does nothing, and a slider's Home and End set the mix but start no game" {
  set_time_limit(120s)
  tab = open_studio()
  point_at(tab, blend_of(20, 70, 10))
  tab.right_click(board)
  expect load_shown(tab).is_empty() and mix_shown(tab) == "34% 33% 33%"
  tab.press_in("Bucket A", "home")
  expect mix_shown(tab) == "0% 33% 67%"
  tab.press_in("Bucket B", "end")
  expect mix_shown(tab) == "0% 100% 0%"
  tab.reload()
  expect mix_shown(tab) == "0% 100% 0%"
  tab.click("Your pots")
  expect tab.has_text(css("dialog"), "The shelf is bare.")
}

test "two damaged saves bring one warning, until a move has replaced each" {
  set_time_limit(120s)
  warning = "Some saved games couldn’t be read"
  tab = open_studio(bowls: "oops", sets: "oops")
  expect tab.count(css(".toast")) == 1 and tab.has_text(css(".toast"), warning)
  tab.click("Fill around it")
  tab.reload()
  expect tab.count(css(".toast")) == 1 and tab.has_text(css(".toast"), warning)
  tab.click("Try a set")
  tab.click("Fill around it")
  tab.reload()
  expect tab.count(css(".toast")) == 0 and load_shown(tab) == as_shown(first_ring)
}
