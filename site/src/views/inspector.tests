import test_tabs { BrowserTab, css, wait }
import ../helpers { blend_of, click_chart, fire_ring, her_blend, mix_shown, open_studio, set_mix }

with test_tabs

fn in_hand(tab: BrowserTab) -> List<Text> { tab.texts(css(".inspector :is(h2, p, .note)")) }

// How far along its gauge each needle is, as a percentage.
fn needles(tab: BrowserTab) -> List<Int> {
  wait(1s)
  gauge = tab.bounding_boxes(css(".gauge"))[0]
  tab.bounding_boxes(css(".needle")).map(needle => {
    ((needle.x + needle.width / 2.0 - gauge.x) / gauge.width * 100.0).round().to_int_clamped()
  })
}

// The first bowl is crystalline, with hue 957, depth 78 and melt 74.
test "the best tile of a firing is held up to the bowl" {
  tab = open_studio()
  fire_ring(tab, :middle)

  // This tile has hue 970, depth 76 and melt 2, which lose 6, 4 and 36 points.
  expect in_hand(tab) == [
    "Glossy turquoise", "A 63 · B 18 · C 19 at 1240 °C", "A cousin to the bowl, at 64%",
    "Matches", "Matches", "About 70° underfired", "Should be crystalline",
  ]
  expect needles(tab) == [54, 47, 24]

  // The marks are 10 points to each side, on a gauge that reaches 70.
  goal = tab.bounding_boxes(css(".goal"))[0].width / tab.bounding_boxes(css(".gauge"))[0].width
  expect goal.is_near(1.0 / 7.0, 0.002)
  expect tab.count(css(".rack .dots i")) == 1
    and tab.count(css(".rack li:nth-child(2) .dots i")) == 1
}

test "a tile is picked up from the rack or from the chart" {
  set_time_limit(120s)
  tab = open_studio()
  fire_ring(tab, :middle)

  // This tile has hue 1027, depth 31 and melt 86.
  tab.click("A 11 · B 30 · C 59 at 1240 °C: runny cobalt, a stranger")
  expect in_hand(tab)[3..6] == ["1 band away", "Far too pale", "Matches"]
  expect needles(tab) == [70, 0, 54]

  click_chart(tab, blend_of(34, 33, 33))
  expect in_hand(tab)[0] == "Chalky cobalt" and in_hand(tab)[4] == "Hidden by chalk"
  expect in_hand(tab)[2] == "A stranger to the bowl, at 54%"
  expect needles(tab).size == 2

  // The next firing's best tile takes its place.
  fire_ring(tab, :highest)
  expect in_hand(tab)[1].ends_with("at 1300 °C")
}

test "a tile's recipe can be taken up again, and comes out the same" {
  set_time_limit(120s)
  tab = open_studio()
  fire_ring(tab, :middle)
  first = in_hand(tab)
  tab.click("1180 °C")
  tab.click("Use this recipe")
  expect mix_shown(tab) == "63% 18% 19%" and tab.is_checked("1240 °C")

  tab.click("Add this mix")
  fire_ring(tab, :middle)
  (before, again) = (".shelf:nth-child(1) li:nth-child(2)", ".shelf:nth-child(2) li:nth-child(1)")
  tab.click(css("{again} button"))
  expect in_hand(tab) == first
  for y in [10.0, 25.0, 40.0] {
    painted = tab.color_at(css("{before} canvas"), 30.0, y)
    expect painted.b > painted.r and painted == tab.color_at(css("{again} canvas"), 30.0, y)
  }
}

test "the advice follows what has come out of the kiln" {
  set_time_limit(120s)
  tab = open_studio()
  expect tab.has_text(css(".advice"), "Pick six blends")
  set_mix(tab, blend_of(45, 55, 0))
  tab.click("Fill around it")
  expect tab.has_text(css(".advice"), "The kiln is full.")
  tab.click("1180 °C")
  tab.click("Fire at 1180 °C")
  wait(2s)
  expect tab.has_text(css(".advice"), "Nothing has melted yet.")
  fire_ring(tab, :highest)
  expect tab.has_text(css(".advice"), "Pick up each tile")
  set_mix(tab, her_blend)
  fire_ring(tab, :highest)
  expect tab.has_text(css(".advice"), "You’ve fired a twin!")
  expect in_hand(tab)[2] == "A twin to the bowl, at 100%" and needles(tab) == [50, 50, 50]
}
