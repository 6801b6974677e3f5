import test_tabs { BrowserTab, css, wait }
import ./helpers {
  all_firings, blend_of, board, fire_pot, fire_ring, her_blend, her_set, load_shown, map, mix_pots,
  open_game, open_kiln, open_studio, point_at, pots_shown, set_1,
}
import ./rules/recipe { Heat }

with test_tabs

test "a whole game fits a small phone" {
  set_time_limit(120s)
  tab = open_studio()
  tab.resize(340, 700)
  for _ in 0..4 {
    fire_ring(tab, :high)
    expect not tab.overflows_horizontally(css("html, .panel, .measure"))
  }

  fire_pot(tab, her_blend, :highest)
  kiln = tab.bounding_box(css("#big-kiln"))
  expect kiln.y >= -1.0 and kiln.y + kiln.height <= 701.0
  open_kiln(tab)
  tab.click("The hidden map")
  expect not tab.overflows_horizontally(css("html, .panel"))
}

test "nothing that's pressed at random breaks the page" {
  set_time_limit(120s)
  tab = open_studio()
  fire_ring(tab, :middle)
  tab.run_random_steps(60)
}

test "a set's ending fits a small phone" {
  set_time_limit(120s)
  tab = open_game(set_1, all_firings())
  tab.resize(320, 640)
  mix_pots(tab, her_set, :low)
  parts = css("html, .panel, .bowls label")
  expect not tab.overflows_horizontally(parts)
  tab.click("Glaze and fire the pots")
  tab.click("Fire them")
  wait(4s)
  open_kiln(tab)
  expect not tab.overflows_horizontally(parts)
  tab.click("The hidden map")
  expect not tab.overflows_horizontally(parts)
  tab.click("Your pots")
  expect not tab.overflows_horizontally(css("dialog"))
}

test "nothing that's pressed at random breaks a set" {
  set_time_limit(240s)
  open_game(set_1, all_firings()[..each(2, 8)]).run_random_steps(50)
}

// Reaches a control as a person would, so it fails for one that Tab skips.
fn tab_to(tab: BrowserTab, target: Str, key: Str = "tab") {
  for _ in 0..60 {
    if tab.is_focused(target) { break }
    tab.press(key)
  }

  expect tab.is_focused(target)
}

fn enter_on(tab: BrowserTab, target: Str, key: Str = "tab") {
  tab_to(tab, target, key: key)
  tab.press("enter")
}

test "the keyboard alone plays a whole game, and finds out all that the pointer does" {
  set_time_limit(120s)
  tab = open_studio()
  enter_on(tab, board)
  enter_on(tab, "Remove tile 1, A 34 · B 33 · C 33")
  expect load_shown(tab).is_empty()
  for firing in 0..4 {
    enter_on(tab, "Fill around it", key: if firing == 0 { "tab" } else { "shift+tab" })
    enter_on(tab, "Fire at 1240 °C")
    wait(2s)
  }

  enter_on(tab, "A 11 · B 30 · C 59 at 1240 °C: runny cobalt, a stranger")
  enter_on(tab, "Use this recipe", key: "shift+tab")
  enter_on(tab, "Glaze and fire the pot")
  enter_on(tab, "Fire it")
  wait(4s)
  enter_on(tab, "Open the kiln")
  wait(3s)
  expect tab.texts(css(".kiln-side .recipe")) == ["A 11 · B 30 · C 59 at 1240 °C"]
  tab_to(tab, css("[role=tab]", text: "Your pot"))
  tab.press("right")

  // Each walk starts where the last ended, and the first at her blend, A 61 · B 16 · C 23.
  walks = [
    ("down", 30, blend_of(31, 31, 38)),
    ("left", 20, blend_of(31, 51, 18)),
    ("down", 20, blend_of(11, 61, 28)),
    ("right", 40, blend_of(11, 21, 68)),
    ("up", 10, blend_of(21, 16, 63)),
  ]
  var by_keys = List<List<Text>>()
  for i, (key, steps, _) in walks {
    tab_to(tab, css(".heats :checked"), key: if i == 0 { "shift+tab" } else { "tab" })
    tab.press("right")
    tab_to(tab, map, key: "shift+tab")
    for _ in 0..steps { tab.press(key) }
    by_keys.push(tab.texts(css(".readout")))
  }

  for i, (_, _, mix) in walks {
    tab.click(Heat.all[i].label())
    point_at(tab, mix, triangle: map)
    expect tab.has_text(css(".readout"), "A {mix.a} · B {mix.b} · C {mix.c}")
    expect tab.texts(css(".readout")) == by_keys[i]
  }
}

test "the keyboard alone chooses a set's bowls, and fires their pots" {
  set_time_limit(120s)
  tab = open_game(set_1, all_firings())
  var best_tiles = List<Text>()
  for _ in 0..3 {
    best_tiles += tab.texts(css(".kinship b"))
    enter_on(tab, "Use this recipe")
    tab_to(tab, css(".bowls :checked"), key: "shift+tab")
    tab.press("right")
  }

  expect tab.is_checked("The glossy bowl")
  enter_on(tab, "Glaze and fire the pots")
  enter_on(tab, "Fire them")
  wait(4s)
  enter_on(tab, "Open the kiln")
  wait(3s)
  expect Set.of(pots_shown(tab)).size == 3
  expect tab.texts(css(".pot b")) == best_tiles and best_tiles == ["74%", "90%", "74%"]
}
