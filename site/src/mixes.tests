import test_tabs { css, wait }
import ./helpers {
  all_firings, mix_shown, open_kiln, open_saved, open_studio, rack_shown, save_after, save_key,
  set_mix,
}

with test_tabs

test "a reload keeps the pot's recipe, and the page still asks before firing it" {
  set_time_limit(120s)
  tab = open_saved(save_after(all_firings()))
  set_mix(tab, 61, 16)
  tab.click("1300 °C")
  tab.reload()
  expect tab.texts(css(".kiln-side .recipe")) == ["A 61 · B 16 · C 23 at 1300 °C"]
  tab.click("Glaze and fire the pot")
  expect tab.has_text(css("dialog"), "It will be A 61 · B 16 · C 23 at 1300 °C.")
  tab.click("Fire it")
  wait(4s)
  open_kiln(tab)
  expect tab.texts(css(".score")) == ["100% like the bowl"]
}

test "each bowl remembers its own mix, which doesn't start its game" {
  set_time_limit(120s)
  tab = open_studio()
  set_mix(tab, 20, 70)
  tab.click("Another bowl")
  expect tab.address() == "/?bowl=2" and mix_shown(tab) == "34% 33% 33%"
  set_mix(tab, 50, 25)
  tab.back()
  expect mix_shown(tab) == "20% 70% 10%"
  tab.forward()
  set_mix(tab, 51, 25)
  tab.click("Your pots")
  expect tab.has_text(css("dialog"), "The shelf is bare.")
  tab.visit("/")
  expect tab.address() == "/?bowl=1" and mix_shown(tab) == "20% 70% 10%"
}

test "two tabs each have their own mix, and a reload gets the one that was set last" {
  set_time_limit(120s)
  (first, second) = (open_studio(), open_studio())
  set_mix(first, 63, 18)
  expect mix_shown(second) == "34% 33% 33%"
  set_mix(second, 61, 16)
  wait(1s)
  expect mix_shown(first) == "63% 18% 19%"
  first.reload()
  expect mix_shown(first) == "61% 16% 23%"
}

test "a tab that missed a firing doesn't take it back by setting its mix" {
  set_time_limit(120s)
  tab = open_studio()
  fired = save_after(all_firings()[..2])
  tab.store(:unsent, save_key, fired, is_heard: false)
  set_mix(tab, 50, 25)
  tab.reload()
  expect rack_shown(tab) == ["34·33·33", "63·18·19", "43·5·52", "11·30·59", "11·59·30", "43·52·5"]
  expect tab.is_visible("Firing 2 of 4") and mix_shown(tab) == "50% 25% 25%"
  expect tab.stored(:unsent, save_key) == fired
}
