// Steps that the page tests share.
import json
import test_tabs { BrowserTab, TabStorageArea, TestColor, css, open_blank_tab, wait }
import ./chart/layout
import ./rules/blend { Blend, Share }
import ./rules/challenge { Challenge }
import ./rules/game { Game }
import ./rules/move { Move }
import ./rules/notebook { Notebook }
import ./rules/recipe { Heat, Pots, Recipe }
import ./rules/set_book { SetBook }

pub const bowls_key = "three-buckets-of-glaze"
pub const sets_key = "three-buckets-of-glaze-sets"

pub const bowl_1 = Challenge.bowl(1)
pub const set_1 = Challenge.set(1)

// `bowls` and `sets` are saves for the page to find in `area`, and `phone` is the width and height
// of a touch screen. Tabs share their storage unless they name different browsers.
pub fn open_studio(
  address: Str = "/",
  bowls: Text? = none,
  sets: Text? = none,
  area: TabStorageArea = :unsent,
  phone: (Int, Int)? = none,
  browser: Str = "tab",
) -> BrowserTab {
  tab = open_blank_tab(browser: browser)
  if phone is some((width, height)) {
    tab.add_touch_screen()
    tab.resize(width, height)
  }

  // A test can only reach :unsent through a page.
  if area == :unsent and (bowls is not none or sets is not none) { tab.visit(address) }
  if bowls is not none { tab.store(area, bowls_key, bowls, is_heard: false) }
  if sets is not none { tab.store(area, sets_key, sets, is_heard: false) }
  tab.visit(address)
  tab.set_frame_rate(10)
  wait(1s)
  tab
}

// Opens a game as these moves would leave it, which is a quick way to a late stage.
pub fn open_game(
  played: Challenge,
  moves: [Move],
  phone: (Int, Int)? = none,
  browser: Str = "tab",
) -> BrowserTab {
  save = save_after(played, moves)
  match played {
    :bowl(number) =>
      open_studio(address: "/?bowl={number}", bowls: save, phone: phone, browser: browser)
    :set(number) =>
      open_studio(address: "/?set={number}", sets: save, phone: phone, browser: browser)
  }
}

// The save that these moves would leave.
pub fn save_after(played: Challenge, moves: [Move]) -> Text {
  match played {
    :bowl(number) => {
      var book = Notebook()
      for move in moves { book.play(number, move) }
      json.encode(book)
    }
    :set(number) => {
      var book = SetBook()
      for move in moves { book.play(number, move) }
      json.encode(book)
    }
  }
}

pub fn mix_shown(tab: BrowserTab) -> Text { tab.texts(css(".mixer .share")).join(" ") }

pub fn load_shown(tab: BrowserTab) -> List<Text> { tab.texts(css(".load .shares")) }

pub fn rack_shown(tab: BrowserTab) -> List<Text> { tab.texts(css(".rack .shares")) }

pub fn fire_ring(tab: BrowserTab, heat: Str) {
  tab.click("Fill around it")
  tab.click(heat)
  tab.click("Fire at {heat}")
  wait(2s)
}

// Where a blend is on the chart, in pixels. It's a weighted average of the triangle's corners.
pub fn spot_on(tab: BrowserTab, chart: Str, a: Int, b: Int, c: Int) -> (F64, F64) {
  scale = tab.bounding_box(chart).width / 600.0 / 100.0
  (F64(a * 300 + b * 60 + c * 540) * scale, (F64(a) * 79.9 + F64(b + c) * 495.6) * scale)
}

pub fn spot(tab: BrowserTab, a: Int, b: Int, c: Int) -> (F64, F64) {
  spot_on(tab, css("#chart"), a, b, c)
}

// The chart's color some pixels to the right of a blend. The default is on a tile, but clear of the
// sign that's drawn on it.
pub fn color_near(tab: BrowserTab, a: Int, b: Int, c: Int, right: F64 = 6.5) -> TestColor {
  (x, y) = spot(tab, a, b, c)
  tab.color_at(css("#chart"), x + right, y)
}

// The key is below the chart, or its nearest corner is well to the left of the triangle's frame.
pub fn is_key_clear_of(tab: BrowserTab, chart: Str) -> Bool {
  (map, key) = (tab.bounding_box(chart), tab.bounding_box(css(".key")))
  scale = layout.width / map.width
  corner =
    layout.from_canvas((key.x + key.width - map.x) * scale, (key.y + key.height - map.y) * scale)
  key.y >= map.y + map.height - 0.5
    or (corner.x < 0.0 and corner.y < 0.0 and not corner.is_on_chart(slack: 5.0))
}

pub fn set_mix(tab: BrowserTab, a: Int, b: Int) {
  tab.type("Bucket B", "0")
  tab.type("Bucket A", "{a}")
  tab.type("Bucket B", "{b}")
}

pub fn point_at(tab: BrowserTab, a: Int, b: Int, c: Int) {
  (x, y) = spot(tab, a, b, c)
  tab.point_at(css(".board"), x, y)
}

pub fn tap(tab: BrowserTab, a: Int, b: Int, c: Int) {
  point_at(tab, a, b, c)
  tab.pointer_down()
  tab.pointer_up()
}

pub fn use_up_tiles(tab: BrowserTab) {
  for _ in 0..4 { fire_ring(tab, "1240 °C") }
}

pub fn fire_pot(tab: BrowserTab, a: Int, b: Int, heat: Str) {
  set_mix(tab, a, b)
  tab.click(heat)
  tab.click("Glaze and fire the pot")
  tab.click("Fire it")
  wait(4s)
}

pub fn open_kiln(tab: BrowserTab) {
  tab.click("Open the kiln")
  wait(3s)
}

// Four rings around the even blend at 1240 °C, as `use_up_tiles` fires them.
pub fn all_firings() -> List<Move> {
  var played = Game(), moves = List<Move>()
  for i in 0..8 {
    move: Move = if i % 2 == 0 { :fill_load(blend.even) } else { :fire_load(played.next_firing()) }
    move.make(edit played)
    moves.push(move)
  }

  moves
}

pub fn pot_of(a: Share, b: Share, heat: Heat) -> Move {
  :commit_pot(Recipe { blend: Blend { a, b, c: 100 - a - b }, heat })
}

pub fn choose(tab: BrowserTab, surface: Str) { tab.click("The {surface} bowl") }

// The first set's shares of A and B. She fired it at 1210 °C.
pub const her_glossy = (69, 18)
pub const her_runny = (47, 39)
pub const her_crystalline = (13, 70)
pub const her_set = [her_glossy, her_runny, her_crystalline]

pub fn pots_of(shares: [(Int, Int); 3], heat: Heat) -> Move {
  var blends = [blend.even; 3]
  for i, (a, b) in shares {
    blends[i] = Blend { a: Share(a), b: Share(b), c: Share(100 - a - b) }
  }

  :commit_set(Pots { blends, heat })
}

pub fn mix_pots(tab: BrowserTab, shares: [(Int, Int)], heat: Str) {
  for i, (a, b) in shares {
    choose(tab, ["glossy", "runny", "crystalline"][i])
    set_mix(tab, a, b)
  }

  tab.click(heat)
}

pub fn pots_shown(tab: BrowserTab) -> List<Text> { tab.texts(css(".set-pot .recipe")) }

// All that the page has saved, both games and mixes.
pub fn all_saved(tab: BrowserTab) -> List<Text?> {
  tab.stored_keys(:unsent).map(key => tab.stored(:unsent, key))
}

// How far down the page is scrolled, in pixels.
pub fn scrolled(tab: BrowserTab) -> F64 { -tab.bounding_box(css(".studio")).y }

pub fn touch(tab: BrowserTab, target: Str, place: (F64, F64)) {
  (x, y) = place
  tab.finger_down(target, x, y)
  tab.finger_up()
}

// Slides a finger from a point of the target, and gives how far that scrolled the page.
pub fn swipe(tab: BrowserTab, target: Str, start: (F64, F64), right: F64, down: F64) -> F64 {
  (x, y) = start
  tab.finger_down(target, x, y)
  was = scrolled(tab)
  tab.finger_move(target, x + right, y + down)
  tab.finger_up()
  scrolled(tab) - was
}
