import test_tabs { css, role }
import ../helpers { fire_pot, fire_ring, open_kiln, open_studio, set_mix, use_up_tiles }

with test_tabs

test "the shelf starts bare" {
  tab = open_studio()
  tab.click("Your pots")
  expect tab.has_text(role(:dialog), "The shelf is bare.")
  tab.click("Close")
  expect not tab.is_visible(role(:dialog))
}

test "the shelf lists each bowl that's started, and keeps a sealed pot secret" {
  set_time_limit(120s)
  tab = open_studio(address: "/?bowl=3")
  fire_ring(tab, "1240 °C")
  tab.visit("/?bowl=1")
  use_up_tiles(tab)
  fire_pot(tab, 63, 18, "1240 °C")
  tab.click("Your pots")
  expect tab.texts(css("dialog li")) == ["No. 1 In the kiln", "No. 3 1 of 4 firings"]
  expect tab.name_of(css("dialog li:last-child canvas")) == "A crystalline plum bowl"
  tab.click("Close")

  open_kiln(tab)
  tab.click("Your pots")
  expect tab.texts(css("dialog li")) == ["No. 1 A cousin, 64%", "No. 3 1 of 4 firings"]
  expect tab.name_of(css("dialog li:first-child canvas")) == "A glossy turquoise bowl"
  tab.click(css("dialog li:last-child a"))
  expect tab.is_visible("Firing 2 of 4") and not tab.is_visible(role(:dialog))
}

test "the result that's copied has a square for each tile, and a link" {
  set_time_limit(120s)
  tab = open_studio()
  for _ in 0..3 { fire_ring(tab, "1240 °C") }
  set_mix(tab, 61, 16)
  fire_ring(tab, "1300 °C")
  fire_pot(tab, 63, 18, "1240 °C")
  open_kiln(tab)
  tab.click("Copy result")
  lines = (tab.copied() else "").lines().map(line => "{line}")
  expect lines[..4]
    == ["Three Buckets of Glaze, bowl no. 1", "⬛🟫⬛⬛⬛⬛", "⬛⬛⬛⬛⬛⬛", "⬛⬛⬛⬛⬛⬛"]
  expect lines[4].starts_with("🟨") and lines[4].char_count() == 6
  expect lines[5] == "My pot was a cousin, 64% like the bowl." and lines[6].ends_with("/?bowl=1")
}
