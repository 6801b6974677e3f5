// A set's three pots, from the panel to the open kiln.
import test_tabs { BrowserTab, css, wait }
import ../helpers {
  all_firings, blend_of, choose, cousin_blend, her_crystalline, her_glossy, her_runny, her_set,
  mix_pots, open_game, open_kiln, open_studio, pots_of, pots_shown, save_after, set_1, sets_key,
  use_up_tiles,
}

with test_tabs

const her_recipes: List<Text> = [
  "A 69 · B 18 · C 13 at 1210 °C",
  "A 47 · B 39 · C 14 at 1210 °C",
  "A 13 · B 70 · C 17 at 1210 °C",
]

test "her blends at her heat are asked about, sealed in together, and come out perfect" {
  set_time_limit(240s)
  tab = open_studio(address: "/?set=1")
  use_up_tiles(tab)
  mix_pots(tab, her_set, :low)
  expect pots_shown(tab) == her_recipes
  undecided = tab.stored(:unsent, sets_key)
  tab.click("Glaze and fire the pots")
  expect tab.texts(css("dialog p")) == [
    "They will be fired together at 1210 °C: A 69 · B 18 · C 13 for the glossy bowl, "
      + "A 47 · B 39 · C 14 for the runny bowl and A 13 · B 70 · C 17 for the crystalline bowl.",
  ]
  tab.click("Not yet")
  expect tab.stored(:unsent, sets_key) == undecided

  tab.click("Glaze and fire the pots")
  tab.click("Fire them")
  expect tab.is_disabled("Open the kiln")
  tab.reload()
  expect pots_shown(tab) == her_recipes and tab.count(css(".score, .result, .pot, .secret")) == 0
  tab.click("Open the kiln")
  wait(1s)
  expect tab.count(css(".pot")) == 3 and tab.count(css(".score, .result, .pot b, .secret")) == 0
  wait(2s)
  expect tab.texts(css(".pair")) == List.filled(3, "Yours 100% Hers")
  expect tab.texts(css(".score")) == ["100% for the set, a twin"]
  expect tab.texts(css(".secret")) == her_recipes
  expect tab.has_text(css(".advice"), "Three perfect twins.")

  tab.click("Try a set")
  expect tab.address() == "/?set=2"
  tab.click("Another bowl")
  expect tab.address() == "/?bowl=1" and tab.is_visible("Firing 1 of 4")
}

test "each pot has its own hint, about its own bowl, and two may share a blend" {
  set_time_limit(120s)
  tab = open_game(set_1, all_firings())
  mix_pots(tab, [cousin_blend, cousin_blend, blend_of(5, 5, 90)], :middle)
  expect tab.texts(css(".hint")) == [
    "You’ve tested this recipe. The pot will be runny plum, a cousin to the glossy bowl.",
    "You’ve tested this recipe. The pot will be runny plum, a stranger to the runny bowl.",
    "You haven’t tested this exact recipe, so it’s a leap of faith.",
  ]
  tab.click("Glaze and fire the pots")
  tab.click("Fire them")
  wait(4s)
  open_kiln(tab)
  expect tab.texts(css(".pot b"))[..2] == ["74%", "56%"]
}

test "each pot is scored against its own bowl, and stands beside it" {
  set_time_limit(120s)
  swapped = pots_of([her_runny, her_glossy, her_crystalline], :low)
  tab = open_game(set_1, all_firings() + [swapped, :open_kiln])

  // The glossy and the runny bowl are 124 steps of hue apart, which loses 50 points.
  expect tab.texts(css(".result")) == [
    "It’s runny oxblood, a stranger at 50%",
    "It’s glossy plum, a stranger at 50%",
    "It’s crystalline honey, a twin at 100%",
  ]
  expect tab.texts(css(".score")) == ["50% for the set, a stranger"]
  expect tab.name_of(css(".pair:first-child .pot canvas")) == "A runny oxblood bowl"
  expect tab.name_of(css(".pair:first-child :not(.pot) > canvas")) == "A glossy plum bowl"
  expect tab.texts(css(".set-pot .note"))[3] == "Should be glossy"
  choose(tab, "crystalline")
  expect tab.texts(css(".set-pot .note")) == List.filled(4, "Matches")
  expect tab.has_text(css(".advice"), "The set is a stranger")
}

test "the set's verdict follows its worst pot" {
  set_time_limit(120s)
  tab = open_game(set_1, [])
  for (pots, score, verdict) in [
    (
      pots_of([blend_of(69, 18, 13), blend_of(47, 39, 14), blend_of(16, 67, 17)], :low),
      "twin",
      "The set is a twin!",
    ),
    (pots_of(her_set, :middle), "cousin", "The set is a cousin."),
  ] {
    tab.store(:unsent, sets_key, save_after(set_1, all_firings() + [pots, :open_kiln]))
    expect tab.has_text(css(".score"), score) and tab.has_text(css(".advice"), verdict)
  }

  // At this heat her glossy blend runs, and her crystals dissolve.
  expect tab.texts(css(".pot b, .score b")) == ["74%", "85%", "74%", "74%"]
}

test "the question is withdrawn when another tab commits three pots" {
  set_time_limit(240s)
  first = open_game(set_1, all_firings())
  second = open_studio(address: "/?set=1")
  mix_pots(first, [blend_of(20, 70, 10), blend_of(10, 10, 80), blend_of(50, 25, 25)], :low)
  first.click("Glaze and fire the pots")
  mix_pots(second, her_set, :low)
  second.click("Glaze and fire the pots")
  expect first.is_visible("Fire them")
  second.click("Fire them")
  wait(4s)
  expect not first.is_visible("Fire them")
  for tab in [first, second] {
    tab.reload()
    expect pots_shown(tab) == her_recipes
  }
}

test "a tab that missed the pots can't commit others, whatever is pressed" {
  set_time_limit(120s)
  tab = open_game(set_1, all_firings())
  sealed = save_after(set_1, all_firings() + [pots_of(her_set, :low)])
  tab.click("Glaze and fire the pots")
  tab.store(:unsent, sets_key, sealed, is_heard: false)
  tab.click(each("Fire them", "Not yet"))
  wait(4s)
  tab.reload()
  expect tab.stored(:unsent, sets_key) == sealed and pots_shown(tab) == her_recipes
}

test "leaving a set withdraws its question" {
  set_time_limit(120s)
  tab = open_game(set_1, all_firings())
  tab.click("Another bowl")
  tab.click("Try a set")
  tab.click("Glaze and fire the pots")
  expect tab.is_visible("Fire them")
  tab.back()
  expect not tab.is_visible("Fire them")
}

test "a set's result is copied with a link, and the next set is the next that's unfinished" {
  set_time_limit(120s)
  tab = open_game(set_1, all_firings() + [pots_of(her_set, :low), :open_kiln])
  tab.click("Copy result")
  lines = (tab.copied() else "").lines().map(line => "{line}")
  expect lines.size == 7 and lines[1..5].all(row => row.char_count() == 6)
  expect lines[..2] == ["Three Buckets of Glaze, set no. 1", "🟫🟫⬛⬛🟫🟫"]
  expect lines[5] == "My set was a twin: 100%, 100% and 100%." and lines[6].ends_with("/?set=1")

  choose(tab, "crystalline")
  tab.click("Next set")
  expect tab.address() == "/?set=2" and tab.is_checked("The glossy bowl")
  expect tab.is_visible("Firing 1 of 4") and tab.count(css(".secret")) == 0
}
