import test_tabs { css }
import ../helpers { open_studio }

test "the help shows each surface, and what counts as a twin, and explains sets" with test_tabs {
  tab = open_studio()
  tab.click("How to play")
  expect tab.texts(css(".surfaces b")) == ["chalky", "glossy", "runny", "crystalline"]
  expect tab.texts(css(".kinships li"))
    == ["cousin, from 60%", "sister, from 75%", "twin, from 90%"]
  expect tab.has_text(css("dialog"), "the set gets the lowest score")
  expect tab.has_text(css("dialog"), "Undo takes back your last change to the tiles or the heat")
  tab.click("To the buckets")
  expect tab.count(css(".surfaces")) == 0
}
