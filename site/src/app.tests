import test_tabs { css }
import ./helpers { fire_pot, fire_ring, open_kiln, open_studio }

with test_tabs

test "a whole game fits a small phone" {
  set_time_limit(120s)
  tab = open_studio()
  tab.resize(340, 700)
  for _ in 0..4 {
    fire_ring(tab, "1270 °C")
    expect not tab.overflows_horizontally(css("html, .panel, .measure"))
  }

  fire_pot(tab, 61, 16, "1300 °C")
  kiln = tab.bounding_box(css("#big-kiln"))
  expect kiln.y >= -1.0 and kiln.y + kiln.height <= 701.0
  open_kiln(tab)
  tab.click("The hidden map")
  expect not tab.overflows_horizontally(css("html, .panel"))
}

test "nothing that's pressed at random breaks the page" {
  set_time_limit(120s)
  tab = open_studio()
  fire_ring(tab, "1240 °C")
  tab.run_random_steps(60)
}
