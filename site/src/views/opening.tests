// Where the page is scrolled to, when the kiln has opened on a phone.
import random
import test_tabs { BoundingBox, BrowserTab, css, wait }
import ../helpers {
  all_firings, bowl_1, cousin_blend, fire_pot, her_blend, her_set, mix_pots, open_game, open_studio,
  pot_of, pots_of, set_1, use_up_tiles,
}
import ../rules/recipe { Heat }

with test_tabs

const pot_figures = css(".big-kiln .pot")

// The part of a screen that's below `top`.
fn screen_of(width: Int, height: Int, top: F64 = 0.0) -> BoundingBox {
  BoundingBox { x: 0.0, y: top, width: F64(width), height: F64(height) - top }
}

// Whether there are this many matches, each wholly on the screen.
fn are_in_view(tab: BrowserTab, target: Str, count: Int, screen: BoundingBox) -> Bool {
  boxes = tab.bounding_boxes(target)
  boxes.size == count and boxes.all(box => {
    box.x >= screen.x
      and box.x + box.width <= screen.x + screen.width
      and box.y >= screen.y
      and box.y + box.height <= screen.y + screen.height
  })
}

// Nothing above the kiln gains more than two lines, so it shouldn't move any further.
fn open_without_a_jump(tab: BrowserTab, pots: Int, screen: BoundingBox) {
  tab.click("Open the kiln")
  was = tab.bounding_box(css("#big-kiln"))
  wait(5s)
  expect are_in_view(tab, pot_figures, pots, screen) and are_in_view(tab, css(".score"), 1, screen)
  expect (tab.bounding_box(css("#big-kiln")).y - was.y).abs() <= 60.0
}

test "a set's pots and its score stay on the screen" {
  set_time_limit(240s)
  tab = open_studio(address: "/?set=1")
  tab.resize(390, 844)
  use_up_tiles(tab)
  mix_pots(tab, her_set, :low)
  tab.click("Glaze and fire the pots")
  tab.click("Fire them")
  wait(4s)
  open_without_a_jump(tab, 3, screen_of(390, 844))
}

test "a single pot and its score stay on the screen" {
  set_time_limit(120s)
  tab = open_game(bowl_1, all_firings())
  tab.resize(390, 844)
  fire_pot(tab, cousin_blend, :middle)
  open_without_a_jump(tab, 1, screen_of(390, 844))
}

test "they stay on the screen when the button is at its very foot" {
  set_time_limit(120s)
  pots = each(1, 3)
  tab = if pots == 3 {
    open_game(set_1, all_firings() + [pots_of(her_set, :low)])
  } else {
    open_game(bowl_1, all_firings() + [pot_of(cousin_blend, :middle)])
  }

  tab.resize(390, 844)
  tab.scroll_by(css(".advice"), 0.0, -2000.0)
  button = tab.bounding_box("Open the kiln")
  height = (button.y + button.height + 1.0).to_int() else panic("it's on the page")
  tab.resize(390, height)
  open_without_a_jump(tab, pots, screen_of(390, height))
}

fn say_yes_to_pots(tab: BrowserTab, is_set: Bool) {
  tab.tap(if is_set { "Glaze and fire the pots" } else { "Glaze and fire the pot" })
  tab.tap(if is_set { "Fire them" } else { "Fire it" })
  wait(4s)
}

test "the pots and the score are on the screen of a phone that's held either way" {
  set_time_limit(120s)
  (width, height) = each((915, 412), (844, 390), (667, 375), (568, 320), (390, 844), (320, 568))
  played = each(bowl_1, set_1)
  is_set = played is :set(_)
  screen = screen_of(width, height)
  pots = if is_set { 3 } else { 1 }
  tab = open_game(played, all_firings(), phone: (width, height))
  say_yes_to_pots(tab, is_set)
  expect are_in_view(tab, "Open the kiln", 1, screen)
  tab.tap("Open the kiln")
  wait(1s)
  expect are_in_view(tab, pot_figures, pots, screen)
  wait(4s)
  expect are_in_view(tab, pot_figures, pots, screen) and are_in_view(tab, css(".score"), 1, screen)
}

test "on any phone, however it was scrolled, the pots stay in view until the score joins them" {
  set_time_limit(120s)
  run = each(0..12)
  var rng = random.new(run)
  (short, long) = (if run < 4 { 320 } else { rng.between(320, 440) }, rng.between(568, 960))
  (width, height) = if run % 3 == 0 { (short, long) } else { (long, short) }
  is_set = run % 2 == 0
  pots = if is_set { 3 } else { 1 }

  // Her own recipes and a wild guess bring verdicts and scores of different lengths.
  heat = Heat.all[rng.below(5)]
  (played, chosen) = if is_set {
    (set_1, pots_of(her_set, heat))
  } else {
    (bowl_1, pot_of(her_blend, heat))
  }

  tab = open_game(played, all_firings() + [chosen], phone: (width, height))

  // The warning of an unsaved move takes the top of the screen.
  is_full = rng.below(2) == 0
  tab.set_storage_full(is_full)
  screen = screen_of(width, height, top: if is_full { 40.0 } else { 0.0 })

  // The button may be anywhere from the screen's top to its foot.
  button = tab.bounding_box("Open the kiln")
  tab.scroll_by(css(".studio"), 0.0, -3000.0)
  wanted = rng.float() * (F64(height) - button.height)
  tab.scroll_by(css(".studio"), 0.0, tab.bounding_box("Open the kiln").y - wanted)
  tab.tap("Open the kiln")
  for _ in 0..10 {
    wait(300ms)
    expect are_in_view(tab, pot_figures, pots, screen)
  }

  expect are_in_view(tab, css(".score"), 1, screen)
  expect tab.bounding_boxes(pot_figures).all(pot => pot.width >= 50.0)
}
