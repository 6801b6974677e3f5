import test_tabs { BrowserTab, TestColor, css, role, wait }
import ../helpers {
  all_firings, blend_of, bowl_1, bowls_key, click_chart, cousin_blend, fire_pot, her_blend,
  open_game, open_kiln, open_studio, pot_of, save_after, set_mix, use_up_tiles,
}

with test_tabs

fn is_door_bricked(tab: BrowserTab) -> Bool {
  tab.color_at(css("#big-kiln"), 260.0, 260.0).a == 255
}

// Pixels across a bowl's belly. Its picture is 760 of them wide, at whatever size it's shown.
fn belly_of(tab: BrowserTab, picture: Str) -> List<TestColor> {
  scale = tab.bounding_box(picture).width / 760.0
  List.filled_by(8, i => tab.color_at(picture, (205.5 + F64(i) * 50.0) * scale, 350.5 * scale))
}

test "the potter's own recipe makes a perfect twin, which is hidden until the kiln is open" {
  set_time_limit(120s)
  tab = open_studio()
  use_up_tiles(tab)
  fire_pot(tab, her_blend, :highest)
  expect is_door_bricked(tab) and tab.count(css(".pot-picture")) == 1
  tab.click("Open the kiln")
  wait(1s)
  expect tab.count(css(".score, .secret")) == 0
  wait(2s)

  expect not is_door_bricked(tab)
  expect tab.texts(css(".score, .secret"))
    == ["A 61 · B 16 · C 23 at 1300 °C", "100% like the bowl"]
  expect tab.has_text(css(".advice"), "A perfect twin.")
  expect tab.count(role(:img, "A crystalline turquoise bowl")) == 2
  belly = belly_of(tab, css(".bowl canvas"))
  expect belly.all(it => it.a == 255) and belly == belly_of(tab, css(".big-kiln .pot-picture"))
}

test "a pot comes out as its tile did, and is scored by its worst feature" {
  set_time_limit(120s)
  tab = open_studio()
  use_up_tiles(tab)

  // The best of all the tiles is in hand, though it came from the first firing.
  tab.click("Use this recipe")
  expect tab.has_text(css(".hint"), "The pot will be glossy turquoise, a cousin to the bowl.")
  fire_pot(tab, cousin_blend, :middle)
  open_kiln(tab)

  // It's 72 degrees short of the bowl's melt, which loses 36 points.
  expect tab.texts(css(".score")) == ["64% like the bowl"]
  expect tab.has_text(css(".advice"), "A cousin.")
  expect tab.name_of(css(".big-kiln .pot-picture")) == "A glossy turquoise bowl"
  glaze = tab.color_at(css(".big-kiln .pot-picture"), 165.0, 165.0)
  expect glaze.b > glaze.r + 50 and glaze.a == 255
  expect tab.texts(css(".kiln-side :is(h2, .recipe, .note)")) == [
    "Your pot is glossy turquoise", "A 63 · B 18 · C 19 at 1240 °C",
    "Matches", "Matches", "About 70° underfired", "Should be crystalline",
  ]
}

test "the pot isn't fired until the player is sure" {
  set_time_limit(120s)
  tab = open_studio()
  use_up_tiles(tab)
  click_chart(tab, blend_of(5, 5, 90))
  expect tab.has_text(css(".hint"), "You haven’t tested this exact recipe")
  tab.click("Glaze and fire the pot")
  expect tab.is_visible("It will be A 5 · B 5 · C 90 at 1240 °C.")
  tab.click("Not yet")
  tab.click("Glaze and fire the pot")
  tab.click("Fire it")
  expect tab.is_disabled("Open the kiln") and not tab.is_visible("Glaze and fire the pot")
  wait(4s)
  expect tab.is_focused("Open the kiln")
}

test "a blend that was tested at another heat is still untested, and is asked about at this one" {
  set_time_limit(120s)
  tab = open_game(bowl_1, all_firings())
  set_mix(tab, cousin_blend)
  expect tab.has_text(css(".hint"), "You’ve tested this recipe.")
  tab.click("1270 °C")
  expect tab.has_text(css(".hint"), "You haven’t tested this exact recipe")
  tab.click("Glaze and fire the pot")
  expect tab.is_visible("It will be A 63 · B 18 · C 19 at 1270 °C.")
  tab.click("Fire it")
  expect tab.texts(css(".kiln-side .recipe")) == ["A 63 · B 18 · C 19 at 1270 °C"]
}

// Each score is worked out by hand, from the feature that's named.
test "the verdict follows the score, and only her own recipe is called perfect" {
  set_time_limit(120s)
  tab = open_studio()
  for (pot, score, verdict) in [
    (pot_of(blend_of(60, 17, 23), :highest), 96, "A twin! Even"),  // The melt is 7 degrees short.
    (pot_of(her_blend, :high), 85, "A sister."),                   // The melt is 30 degrees short.
    (pot_of(blend_of(20, 70, 10), :highest), 2, "A stranger."),    // The hue is 243 steps away.
  ] {
    tab.store(:unsent, bowls_key, save_after(bowl_1, all_firings() + [pot, :open_kiln]))
    expect tab.texts(css(".score")) == ["{score}% like the bowl"]
    expect tab.has_text(css(".advice"), verdict)
  }
}
