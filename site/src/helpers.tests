// What the page tests share. They give a blend as a Blend, and a heat as a Heat.
import json
import test_tabs { BrowserTab, TabStorageArea, TestColor, css, open_blank_tab, wait }
import ./chart/layout
import ./rules/blend { Blend, Share }
import ./rules/book { Book, BowlBook, SetBook }
import ./rules/challenge { Challenge }
import ./rules/game { Game }
import ./rules/move { Move }
import ./rules/recipe { Heat, Pots, Recipe }

// Blends, moves and saves.

pub fn blend_of(a: Int, b: Int, c: Int) -> Blend { Blend { a: Share(a), b: Share(b), c: Share(c) } }

pub const bowl_1 = Challenge.bowl(1)
pub const set_1 = Challenge.set(1)

// What "Fill around it" loads first, around the even blend.
pub const first_ring = [
  blend_of(34, 33, 33), blend_of(63, 18, 19), blend_of(43, 5, 52),
  blend_of(11, 30, 59), blend_of(11, 59, 30), blend_of(43, 52, 5),
]

// The first bowl's blend, which she fired at 1300 °C, and the best of the first ring at 1240 °C.
pub const her_blend = blend_of(61, 16, 23)
pub const cousin_blend = blend_of(63, 18, 19)

// The first set's blends. She fired it at 1210 °C.
pub const her_glossy = blend_of(69, 18, 13)
pub const her_runny = blend_of(47, 39, 14)
pub const her_crystalline = blend_of(13, 70, 17)
pub const her_set = [her_glossy, her_runny, her_crystalline]

// Four rings around the even blend at 1240 °C, as `use_up_tiles` fires them.
pub fn all_firings() -> List<Move> {
  var played = Game(), moves = List<Move>()
  for i in 0..8 {
    move: Move = if i % 2 == 0 { :fill_load(blend.even) } else { :fire_load(played.next_firing()) }
    move.make(edit played)
    moves.push(move)
  }

  moves
}

pub fn pot_of(mix: Blend, heat: Heat) -> Move { :commit_pot(Recipe { blend: mix, heat }) }

pub fn pots_of(blends: [Blend; 3], heat: Heat) -> Move { :commit_set(Pots { blends, heat }) }

// A whole game of the first bowl, which scores 64%.
pub fn finished_bowl() -> List<Move> { all_firings() + [pot_of(cousin_blend, :middle), :open_kiln] }

pub const bowls_key = "three-buckets-of-glaze"
pub const sets_key = "three-buckets-of-glaze-sets"

// This is written out, since it has to be read as it is whatever the page comes to write.
pub const written_firing = `{"heat":"high","blends":[{"a":21,"b":62,"c":17},`
  + `{"a":100,"b":0,"c":0},{"a":0,"b":100,"c":0},{"a":0,"b":0,"c":100},`
  + `{"a":34,"b":33,"c":33},{"a":25,"b":60,"c":15}]}`

// The save that these moves would leave.
pub fn save_after(played: Challenge, moves: [Move]) -> Text {
  match played {
    :bowl(number) => written_after(BowlBook(), number, moves)
    :set(number) => written_after(SetBook(), number, moves)
  }
}

fn written_after<B: Book>(take empty: B, number: B.Number, moves: [Move]) -> Text {
  var saved = empty
  for move in moves { saved.play(number, move) }
  json.encode(saved)
}

// Opening a tab.

// `bowls` and `sets` are saves for the page to find in `area`, and `phone` is the width and height
// of a touch screen. Tabs share their storage unless they name different browsers.
pub fn open_studio(
  address: Str = "/",
  bowls: Text? = none,
  sets: Text? = none,
  area: TabStorageArea = :unsent,
  phone: (Int, Int)? = none,
  browser: Str = "tab",
) -> BrowserTab {
  tab = open_blank_tab(browser: browser)
  if phone is some((width, height)) {
    tab.add_touch_screen()
    tab.resize(width, height)
  }

  // A test can only reach :unsent through a page.
  if area == :unsent and (bowls is not none or sets is not none) { tab.visit(address) }
  if bowls is not none { tab.store(area, bowls_key, bowls, is_heard: false) }
  if sets is not none { tab.store(area, sets_key, sets, is_heard: false) }
  tab.visit(address)
  tab.set_frame_rate(10)
  wait(1s)
  tab
}

// Opens a game as these moves would leave it, which is a quick way to a late stage.
pub fn open_game(
  played: Challenge,
  moves: [Move],
  phone: (Int, Int)? = none,
  browser: Str = "tab",
) -> BrowserTab {
  save = save_after(played, moves)
  match played {
    :bowl(number) =>
      open_studio(address: "/?bowl={number}", bowls: save, phone: phone, browser: browser)
    :set(number) =>
      open_studio(address: "/?set={number}", sets: save, phone: phone, browser: browser)
  }
}

// Playing, with the mouse and the keys.

pub fn choose(tab: BrowserTab, surface: Str) { tab.click("The {surface} bowl") }

pub fn set_mix(tab: BrowserTab, mix: Blend) {
  tab.type("Bucket B", "0")
  tab.type("Bucket A", "{mix.a}")
  tab.type("Bucket B", "{mix.b}")
}

pub fn point_at(tab: BrowserTab, mix: Blend, triangle: Str = board) {
  (x, y) = spot(tab, triangle, mix)
  tab.point_at(triangle, x, y)
}

pub fn click_chart(tab: BrowserTab, mix: Blend) {
  point_at(tab, mix)
  tab.pointer_down()
  tab.pointer_up()
}

pub fn fire_ring(tab: BrowserTab, heat: Heat) {
  tab.click("Fill around it")
  tab.click(heat.label())
  tab.click("Fire at {heat.label()}")
  wait(2s)
}

pub fn use_up_tiles(tab: BrowserTab) {
  for _ in 0..4 { fire_ring(tab, :middle) }
}

pub fn fire_pot(tab: BrowserTab, mix: Blend, heat: Heat) {
  set_mix(tab, mix)
  tab.click(heat.label())
  tab.click("Glaze and fire the pot")
  tab.click("Fire it")
  wait(4s)
}

pub fn mix_pots(tab: BrowserTab, blends: [Blend; 3], heat: Heat) {
  for i, surface in ["glossy", "runny", "crystalline"] {
    choose(tab, surface)
    set_mix(tab, blends[i])
  }

  tab.click(heat.label())
}

pub fn open_kiln(tab: BrowserTab) {
  tab.click("Open the kiln")
  wait(3s)
}

// Playing with a finger.

pub fn tap_at(tab: BrowserTab, target: Str, place: (F64, F64)) {
  (x, y) = place
  tab.finger_down(target, x, y)
  tab.finger_up()
}

// Slides a finger from a point of the target, and gives how far that scrolled the page.
pub fn swipe(tab: BrowserTab, target: Str, start: (F64, F64), right: F64, down: F64) -> F64 {
  (x, y) = start
  tab.finger_down(target, x, y)
  was = scrolled(tab)
  tab.finger_move(target, x + right, y + down)
  tab.finger_up()
  scrolled(tab) - was
}

// Reading the page back.

pub fn mix_shown(tab: BrowserTab) -> Text { tab.texts(css(".mixer .share")).join(" ") }

// Blends as the load and the rack show them.
pub fn as_shown(blends: [Blend]) -> List<Text> { blends.map(it => "{it.a}·{it.b}·{it.c}") }

pub fn load_shown(tab: BrowserTab) -> List<Text> { tab.texts(css(".load .shares")) }

pub fn rack_shown(tab: BrowserTab) -> List<Text> { tab.texts(css(".rack .shares")) }

pub fn pots_shown(tab: BrowserTab) -> List<Text> { tab.texts(css(".set-pot .recipe")) }

// All that the page has saved, both games and mixes.
pub fn all_saved(tab: BrowserTab) -> List<Text?> {
  tab.stored_keys(:unsent).map(key => tab.stored(:unsent, key))
}

// How far down the page is scrolled, in pixels.
pub fn scrolled(tab: BrowserTab) -> F64 { -tab.bounding_box(css(".studio")).y }

// The two triangles: the mixing chart, and the hidden map.

pub const board = css(".board")
pub const map = css(".map")

// Where a blend is on a triangle or one of its canvases, in pixels.
pub fn spot(tab: BrowserTab, triangle: Str, mix: Blend) -> (F64, F64) {
  weigh_corners(tab, triangle, mix.a, mix.b, mix.c)
}

// A place beyond an edge is no blend, since one of its shares is negative.
pub fn spot_outside(tab: BrowserTab, triangle: Str, a: Int, b: Int, c: Int) -> (F64, F64) {
  require min(a, min(b, c)) < 0

  weigh_corners(tab, triangle, a, b, c)
}

// This leaves chart/layout.stet out, so that it can catch a slip there.
fn weigh_corners(tab: BrowserTab, triangle: Str, a: Int, b: Int, c: Int) -> (F64, F64) {
  scale = tab.bounding_box(triangle).width / 600.0 / 100.0
  (F64(a * 300 + b * 60 + c * 540) * scale, (F64(a) * 79.9 + F64(b + c) * 495.6) * scale)
}

// A canvas's color at a blend, or some pixels to the right of it.
pub fn color_near(tab: BrowserTab, canvas: Str, mix: Blend, right: F64 = 0.0) -> TestColor {
  (x, y) = spot(tab, canvas, mix)
  tab.color_at(canvas, x + right, y)
}

// Whether the hidden map has its mark on this blend.
pub fn is_marked(tab: BrowserTab, mix: Blend) -> Bool {
  (sheet, probe) = (tab.bounding_box(map), tab.bounding_box(css(".probe")))
  (x, y) = spot(tab, map, mix)
  (probe.x + probe.width / 2.0 - sheet.x).is_near(x, 1.0)
    and (probe.y + probe.height / 2.0 - sheet.y).is_near(y, 1.0)
}

// The key is below the chart, or its nearest corner is well to the left of the triangle's frame.
pub fn is_key_clear_of(tab: BrowserTab, triangle: Str) -> Bool {
  (box, key) = (tab.bounding_box(triangle), tab.bounding_box(css(".key")))
  scale = layout.width / box.width
  corner =
    layout.from_canvas((key.x + key.width - box.x) * scale, (key.y + key.height - box.y) * scale)
  key.y >= box.y + box.height - 0.5
    or (corner.x < 0.0 and corner.y < 0.0 and not corner.is_on_chart(slack: 5.0))
}
