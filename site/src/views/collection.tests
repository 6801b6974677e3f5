import test_tabs { css, role }
import ../helpers {
  all_firings, cousin_blend, fire_pot, fire_ring, her_blend, her_crystalline, her_glossy, her_runny,
  open_game, open_kiln, open_studio, pots_of, set_1, set_mix, use_up_tiles,
}

with test_tabs

test "the shelf starts bare" {
  tab = open_studio()
  tab.click("Your pots")
  expect tab.has_text(role(:dialog), "The shelf is bare.")
  tab.click("Close")
  expect not tab.is_visible(role(:dialog))
}

test "the shelf lists each bowl that's started, and keeps a sealed pot secret" {
  set_time_limit(120s)
  tab = open_studio(address: "/?bowl=3")
  fire_ring(tab, :middle)
  tab.visit("/?bowl=1")
  use_up_tiles(tab)
  fire_pot(tab, cousin_blend, :middle)
  tab.click("Your pots")
  expect tab.texts(css("dialog li")) == ["No. 1 In the kiln", "No. 3 1 of 4 firings"]
  expect tab.name_of(css("dialog li:last-child canvas")) == "A crystalline plum bowl"
  tab.click("Close")

  open_kiln(tab)
  tab.click("Your pots")
  expect tab.texts(css("dialog li")) == ["No. 1 A cousin, 64%", "No. 3 1 of 4 firings"]
  expect tab.name_of(css("dialog li:first-child canvas")) == "A glossy turquoise bowl"
  tab.click(css("dialog li:last-child a"))
  expect tab.is_visible("Firing 2 of 4") and not tab.is_visible(role(:dialog))
}

test "the result that's copied has a square for each tile, and a link" {
  set_time_limit(120s)
  tab = open_studio()
  for _ in 0..3 { fire_ring(tab, :middle) }
  set_mix(tab, her_blend)
  fire_ring(tab, :highest)
  fire_pot(tab, cousin_blend, :middle)
  open_kiln(tab)
  tab.click("Copy result")
  lines = (tab.copied() else "").lines().map(line => "{line}")
  expect lines[..4]
    == ["Three Buckets of Glaze, bowl no. 1", "⬛🟫⬛⬛⬛⬛", "⬛⬛⬛⬛⬛⬛", "⬛⬛⬛⬛⬛⬛"]
  expect lines[4].starts_with("🟨") and lines[4].char_count() == 6
  expect lines[5] == "My pot was a cousin, 64% like the bowl." and lines[6].ends_with("/?bowl=1")
}

test "sets have their own heading, with their progress or their three pots and score" {
  set_time_limit(120s)
  tab = open_game(set_1, all_firings() + [pots_of([her_runny, her_glossy, her_crystalline], :low)])
  tab.click("Your pots")
  expect tab.texts(css("dialog :is(h3, li)")) == ["Sets", "Set no. 1 In the kiln"]
  expect tab.name_of(css("dialog canvas:first-child")) == "A glossy plum bowl"
  tab.click("Close")

  open_kiln(tab)
  for address in ["/?set=5", "/?bowl=5"] {
    tab.visit(address)
    fire_ring(tab, :middle)
  }

  tab.click("Your pots")
  expect tab.texts(css("dialog :is(h3, li)")) == [
    "Single bowls", "No. 5 1 of 4 firings",
    "Sets", "Set no. 1 A stranger, 50%", "Set no. 5 1 of 4 firings",
  ]
  expect List.filled_by(3, i => tab.name_of(css(".sets li:first-child canvas:nth-child({i + 1})")))
    == ["A runny oxblood bowl", "A glossy plum bowl", "A crystalline honey bowl"]
  tab.click(css(".sets li:last-child a"))
  expect tab.address() == "/?set=5" and not tab.is_visible(role(:dialog))
}
