import test_tabs { BoundingBox, BrowserTab, css }
import ../helpers {
  all_firings, bowl_1, choose, mix_shown, open_game, open_studio, set_1, swipe, tap_at,
}

with test_tabs

test "two sliders set a blend exactly, and the third keeps the total" {
  tab = open_studio()
  expect mix_shown(tab) == "34% 33% 33%"
  tab.type("Bucket A", "60")
  expect mix_shown(tab) == "60% 33% 7%"
  tab.type("Bucket C", "15")
  expect mix_shown(tab) == "60% 25% 15%" and tab.value("Bucket B") == "25"
}

test "a share is nudged by one point, as far as its limits" {
  tab = open_studio()
  tab.click("More A")
  tab.click("Less B")
  expect mix_shown(tab) == "35% 32% 33%"
  tab.type("Bucket C", "100")
  expect tab.is_disabled("More C") and tab.is_disabled("Less A")
  tab.click("Less C")
  expect mix_shown(tab) == "1% 0% 99%"
}

// The room after one box and before another, across the page or down it.
fn gap(first: BoundingBox, next: BoundingBox) -> F64 {
  max(next.x - first.x - first.width, next.y - first.y - first.height)
}

test "at least 12 px separate each of the mixer's controls from the next" {
  set_time_limit(120s)
  tab = open_studio(address: each("/?bowl=1", "/?set=1"))
  tab.type("Bucket A", "100")
  for width in [320, 390, 703, 704, 720, 760, 800, 835, 836, 1087, 1088, 1150, 1180, 1280, 1920] {
    tab.resize(width, 800)
    expect not tab.overflows_horizontally(css("html, .measure"))

    // A control's parts can spill out of its box, so it's the parts that are measured.
    [a, b, c] = ["a", "b", "c"].map(name => tab.bounding_boxes(css(".bucket-{name} > *")))
      else panic("there are three")
    expect a.all(part => b.all(next => gap(part, next) >= 12.0))
    expect b.all(part => c.all(next => gap(part, next) >= 12.0))
  }
}

// The place that's some part of the way along a slider.
fn along(tab: BrowserTab, slider: Str, part: F64) -> (F64, F64) {
  box = tab.bounding_box(slider)
  (box.width * part, box.height / 2.0)
}

fn share_of(tab: BrowserTab, slider: Str) -> Int {
  tab.value(slider).to_int() else panic("a slider holds a number")
}

test "a swipe up from a slider scrolls and leaves the pot alone, and a tap there sets it" {
  set_time_limit(120s)
  tab = open_game(bowl_1, all_firings(), phone: (390, 844))
  tab.tap("Use this recipe")
  tab.hover(css(".bowl"))
  place = along(tab, "Bucket A", 0.2)
  expect swipe(tab, "Bucket A", place, 0.0, -200.0) > 100.0
  expect tab.texts(css(".kiln-side .recipe")) == ["A 63 · B 18 · C 19 at 1240 °C"]
  expect share_of(tab, "Bucket A") == 63
  tab.reload()
  expect mix_shown(tab) == "63% 18% 19%"

  tap_at(tab, "Bucket A", place)
  tapped = mix_shown(tab)
  expect 15 <= share_of(tab, "Bucket A") <= 22
  tab.reload()
  expect mix_shown(tab) == tapped and 15 <= share_of(tab, "Bucket A") <= 22
}

fn set_mixes_shown(tab: BrowserTab) -> List<Text> {
  var mixes = List<Text>()
  for surface in ["glossy", "crystalline", "runny"] {
    choose(tab, surface)
    mixes.push(mix_shown(tab))
  }

  mixes
}

test "in a set, a swipe from a slider sets no mix, and a drag sets the chosen bowl's" {
  set_time_limit(120s)
  even = "34% 33% 33%"
  tab = open_game(set_1, [], phone: (360, 640))
  choose(tab, "runny")
  expect swipe(tab, "Bucket B", along(tab, "Bucket B", 0.8), 0.0, -150.0) > 100.0
  expect set_mixes_shown(tab) == [even, even, even]

  (x, y) = along(tab, "Bucket B", 0.34)
  tab.finger_down("Bucket B", x, y)
  for right in [30.0, 60.0] {
    was = mix_shown(tab)
    share = share_of(tab, "Bucket B")
    tab.finger_move("Bucket B", x + right, y)
    expect share_of(tab, "Bucket B") > share + 10 and mix_shown(tab) != was
  }

  dragged = mix_shown(tab)
  tab.finger_up()
  expect set_mixes_shown(tab) == [even, even, dragged]
  tab.reload()
  expect set_mixes_shown(tab) == [even, even, dragged]
}

test "a swipe, or a drag that's interrupted, doesn't change which share the next press keeps" {
  set_time_limit(120s)
  tab = open_game(bowl_1, [], phone: (390, 844))
  (x, y) = along(tab, "Bucket C", 0.6)
  tab.finger_down("Bucket C", x, y)
  if each(true, false) {
    tab.finger_move("Bucket C", x, y - 100.0)
    tab.finger_up()
  } else {
    tab.finger_move("Bucket C", x + 40.0, y)
    expect share_of(tab, "Bucket C") > 70
    tab.cancel_touch()
  }

  expect mix_shown(tab) == "34% 33% 33%" and share_of(tab, "Bucket C") == 33
  tab.tap("More B")
  expect mix_shown(tab) == "34% 34% 32%"
  tab.press_in("Bucket C", "left")
  tab.reload()
  expect mix_shown(tab) == "35% 34% 31%"
}

test "a second finger that lands on a slider during a scroll sets nothing" {
  set_time_limit(120s)
  tab = open_game(bowl_1, [], phone: (390, 844))
  (x, y) = along(tab, "Bucket A", 0.8)
  tab.finger_down("Bucket A", x, y)
  tab.finger_move("Bucket A", x, y - 100.0)
  tab.finger_down("Bucket C", x, y, finger: 2)
  tab.finger_move("Bucket C", x - 60.0, y, finger: 2)
  for finger in [2, 1] { tab.finger_up(finger: finger) }
  expect mix_shown(tab) == "34% 33% 33%"
  tab.reload()
  expect mix_shown(tab) == "34% 33% 33%"
}
