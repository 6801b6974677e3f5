import math { tau }
import random { Rng }
import test_tabs { BrowserTab, TestColor, css, wait }
import ../helpers {
  all_firings, all_saved, blend_of, bowl_1, choose, color_near, finished_bowl, fire_pot, her_blend,
  her_crystalline, her_glossy, her_runny, her_set, is_key_clear_of, is_marked, map, open_game,
  open_kiln, open_studio, point_at, pot_of, pots_of, scrolled, set_1, spot, spot_outside, swipe,
  tap_at, use_up_tiles,
}
import ../chart/gesture
import ../chart/layout
import ../rules/blend { Blend }
import ../rules/game { Game }
import ../rules/move { Move }
import ../rules/puzzle { BowlNumber, Puzzle }
import ../rules/recipe { Heat, Recipe }
import ../rules/spread

with test_tabs

// The map is two canvases, with the marks drawn over the terrain.
const terrain_layer = css("#terrain")
const mark_layer = css("#answer")

fn readout_at(tab: BrowserTab, mix: Blend) -> List<Text> {
  point_at(tab, mix, triangle: map)
  tab.texts(css(".readout"))
}

// The first bowl is crystalline, with hue 957, depth 78 and melt 74.
fn twins(heat: Heat) -> List<Blend> {
  glaze = Puzzle.numbered(1).glaze
  blend.all().filter(mix => {
    look = glaze.fire(Recipe { blend: mix, heat })
    look.surface == :crystalline
      and 932 <= look.hue <= 982
      and 72 <= look.depth <= 84
      and 54 <= look.melt <= 94
  })
}

test "the map is shown only at the end, and agrees with the tiles" {
  set_time_limit(120s)
  tab = open_studio()
  use_up_tiles(tab)
  fire_pot(tab, blend_of(20, 70, 10), :lowest)
  expect not tab.is_visible("The hidden map")
  open_kiln(tab)
  tab.click("The hidden map")
  wait(1s)

  // It opens at the potter's heat, with a star on her blend.
  expect tab.is_checked("1300 °C")
  expect color_near(tab, mark_layer, her_blend) == gold and not is_ringed(tab, blend_of(20, 70, 10))
  expect readout_at(tab, her_blend) == ["A 61 · B 16 · C 23 crystalline turquoise"]
  expect tab.texts(css(".key li"))[2] == "{twins(:highest).size} twins"
  expect color_near(tab, terrain_layer, blend_of(34, 33, 33)).r < 90
    and color_near(tab, mark_layer, blend_of(11, 59, 30)).a == 0

  // The twins' border passes half a point, which is two pixels, beyond the last of them.
  last = twins(:highest).max_by(mix => mix.c - mix.b) else panic("there are twins")
  expect color_near(tab, mark_layer, last, right: 2.0).r == 0xf1
  expect color_near(tab, mark_layer, last, right: 8.0).a == 0

  // The even blend's tile was chalky at this heat, and A 11 · B 59 · C 30 was plum.
  tab.click("1240 °C")
  wait(1s)
  expect readout_at(tab, blend_of(34, 33, 33)) == ["A 34 · B 33 · C 33 chalky cobalt"]
  expect color_near(tab, terrain_layer, blend_of(34, 33, 33)).r > 110
    and color_near(tab, mark_layer, blend_of(11, 59, 30)).a == 255
  plum = color_near(tab, terrain_layer, blend_of(11, 59, 30))
  expect plum.r > plum.g + 20 and plum.b > plum.g + 20
  expect tab.texts(css(".key li"))[2] == "{twins(:middle).size} twins"

  turn_to(tab, :lowest)
  expect is_ringed(tab, blend_of(20, 70, 10))
    and color_near(tab, mark_layer, blend_of(20, 70, 10)).a == 0
}

fn open_map(pot: Move, number: BowlNumber = 1) -> BrowserTab {
  tab = open_game(:bowl(number), all_firings() + [pot, :open_kiln])
  tab.press_in("The hidden map", "enter")
  wait(1s)
  tab
}

test "the arrow keys read the map, starting from her blend" {
  set_time_limit(120s)
  tab = open_map(pot_of(blend_of(20, 70, 10), :lowest))
  for _ in 0..2 { tab.press("shift+tab") }
  for _ in 0..2 { tab.press("up") }
  expect tab.texts(css(".readout")) == ["A 63 · B 15 · C 22 crystalline turquoise"]
  expect is_marked(tab, blend_of(63, 15, 22))
}

const gold = TestColor { r: 0xff, g: 0xd9, b: 0x8a, a: 255 }
const white = TestColor { r: 0xff, g: 0xff, b: 0xff, a: 255 }

fn is_ringed(tab: BrowserTab, mix: Blend) -> Bool {
  color_near(tab, mark_layer, mix, right: 13.0) == white
}

fn turn_to(tab: BrowserTab, heat: Heat) {
  tab.click(heat.label())
  wait(1s)
}

test "a pot that missed on heat is ringed only at its own, where it's no twin" {
  set_time_limit(120s)
  tab = open_map(pot_of(her_blend, :middle))
  expect tab.has_text(css(".kiln-side"), "A 61 · B 16 · C 23 at 1240 °C")
  expect tab.is_checked("1300 °C") and not is_ringed(tab, her_blend)
  expect tab.texts(css(".key li"))[2] == "76 twins"
  for heat in Heat.all {
    turn_to(tab, heat)
    expect is_ringed(tab, her_blend) == (heat == :middle)
    expect color_near(tab, mark_layer, her_blend) == gold
    expect tab.texts(css(".key li"))[1] == "Your pot, at 1240 °C"
    if heat == :middle { expect tab.texts(css(".key li"))[2] == "6 twins" }
  }

  expect not twins(:middle).has(her_blend)
  tab.click(css("[role=tab]", text: "Your pot"))
  expect tab.texts(css(".score")) == ["70% like the bowl"]
}

test "a twin is ringed at its own heat, and not at another where its blend is a twin too" {
  set_time_limit(120s)
  chosen = blend_of(68, 14, 18)
  expect twins(:high).has(chosen) and twins(:highest).has(chosen)

  tab = open_map(pot_of(chosen, :high))
  expect tab.is_checked("1300 °C") and not is_ringed(tab, chosen)
  turn_to(tab, :high)
  expect is_ringed(tab, chosen)
  expect tab.texts(css(".key li"))[1..3] == ["Your pot, at 1270 °C", "49 twins"]
  tab.click(css("[role=tab]", text: "Your pot"))
  expect tab.texts(css(".score")) == ["92% like the bowl"]
}

test "tiles that crowd the twins are dots, and leave the outline clear" {
  set_time_limit(120s)
  edge = twins(:highest).max_by(mix => mix.c - mix.b) else panic("there are twins")
  var played = Game(), moves: List<Move> = [:set_heat(:highest)]
  played.set_heat(:highest)
  for _ in 0..4 {
    spread.fill_load(edit played, edge)
    moves += [Move.fill_load(edge), Move.fire_load(played.next_firing())]
    expect played.fire()
  }

  tab = open_game(bowl_1, moves + [pot_of(blend_of(20, 70, 10), :lowest), :open_kiln])
  tab.click("The hidden map")
  wait(1s)
  expect color_near(tab, mark_layer, edge, right: 2.0).r == 0xf1
  expect color_near(tab, mark_layer, edge, right: 9.0).a == 0

  far = played.firings[0].blends[3]
  expect color_near(tab, mark_layer, far).a == 255
  expect color_near(tab, mark_layer, far, right: 3.0).a == 0
}

// Whatever a glaze's color, it's far from white or far from black, and the ring has both.
test "the ring is white between dark edges all the way round, on persimmon and around her star" {
  set_time_limit(120s)
  (number, mix, heat) = each((2, blend_of(36, 50, 14), Heat.high), (1, her_blend, Heat.highest))
  tab = open_map(pot_of(mix, heat), number: BowlNumber(number))
  (x, y) = spot(tab, mark_layer, mix)
  scale = tab.bounding_box(mark_layer).width / layout.width
  for step in 0..10 {
    angle = F64(step) * tau / 10.0
    (right, up) = (scale * angle.sin(), scale * angle.cos())
    expect tab.color_at(mark_layer, x + right * 15.0, y - up * 15.0) == white
    for radius in [12.2, 17.8] {
      edge = tab.color_at(mark_layer, x + right * radius, y - up * radius)
      expect edge.a == 255 and max(edge.r, max(edge.g, edge.b)) <= 0x17
    }
  }
}

test "the key explains the thin lines, and covers none of the triangle at any width" {
  set_time_limit(120s)
  tab = open_map(pot_of(blend_of(36, 50, 14), :high), number: 2)
  expect tab.is_checked("1270 °C") and is_ringed(tab, blend_of(36, 50, 14))
  expect tab.texts(css(".key li"))[1..] == [
    "Your pot, at 1270 °C",
    "149 twins",
    "Tiles at this heat",
    "Thin lines join blends that melt at the same heat, 25° apart",
  ]

  for width in [320, 390, 520, 560, 700, 720, 900, 1080, 1100, 1280, 1920] {
    tab.resize(width, 800)
    expect is_key_clear_of(tab, map)
    expect not tab.overflows_horizontally(css("html, .key"))
  }

  tab.click(css("[role=tab]", text: "Your pot"))
  expect tab.texts(css(".score")) == ["92% like the bowl"]
}

// Whether the twins' outline, which is chalk, passes a little to the right of a blend.
fn is_outlined(tab: BrowserTab, mix: Blend) -> Bool {
  List
    .filled_by(40, i => 19.0 + F64(i))
    .any(right => color_near(tab, mark_layer, mix, right: right).r == 0xf1)
}

test "a set's map stars all her blends, and has the chosen bowl's twins and ring" {
  set_time_limit(240s)
  tab = open_game(
    set_1,
    all_firings() + [pots_of([her_runny, her_glossy, her_crystalline], :low), :open_kiln],
  )
  tab.click("The hidden map")
  wait(1s)
  expect tab.is_checked("1210 °C")
  for (surface, index, ringed, twin_count) in [
    ("glossy", 0, 1, 108), ("runny", 1, 0, 99), ("crystalline", 2, 2, 110),
  ] {
    choose(tab, surface)
    wait(100ms)
    expect tab.texts(css(".key li"))[2] == "{twin_count} {surface} twins"
    for i, mix in her_set {
      expect color_near(tab, mark_layer, mix) == gold
      expect is_ringed(tab, mix) == (i == ringed)
      expect is_outlined(tab, mix) == (i == index)
    }
  }

  for heat in Heat.all.filter(it => it != :low) {
    turn_to(tab, heat)
    choose(tab, if Int(heat) % 2 == 0 { "glossy" } else { "crystalline" })
    wait(100ms)
    expect tab.is_checked(heat.label())
    for mix in her_set {
      expect color_near(tab, mark_layer, mix) == gold
      expect not is_ringed(tab, mix)
    }
  }

  choose(tab, "crystalline")
  tab.press_in(map, "left")
  expect tab.has_text(css(".readout"), "A 13 · B 71 · C 16")
  turn_to(tab, :low)
  for width in [320, 520, 560, 700, 900, 1080, 1100, 1280, 1366, 1920] {
    tab.resize(width, 800)
    expect is_key_clear_of(tab, map) and not tab.overflows_horizontally(css("html, .key"))
  }
}

test "a finger's reading stays when it lifts, and at another heat" {
  set_time_limit(120s)
  tab = open_game(bowl_1, finished_bowl(), phone: (390, 844))
  tab.tap("The hidden map")
  expect tab.is_checked("1300 °C")
  (first, last) = (spot(tab, map, blend_of(50, 25, 25)), spot(tab, map, blend_of(20, 20, 60)))
  tap_at(tab, map, first)
  wait(1s)
  expect tab.texts(css(".readout")) == ["A 50 · B 25 · C 25 glossy turquoise"]
  expect is_marked(tab, blend_of(50, 25, 25))

  expect swipe(tab, map, first, last.0 - first.0, last.1 - first.1) == 0.0
  expect tab.texts(css(".readout")) == ["A 20 · B 20 · C 60 runny turquoise"]
  tab.tap("1180 °C")
  expect tab.texts(css(".readout")) == ["A 20 · B 20 · C 60 glossy turquoise"]

  expect swipe(tab, map, spot_outside(tab, map, 40, -20, 80), 0.0, -100.0) > 50.0
  expect is_marked(tab, blend_of(20, 20, 60))
}

fn any_blend(edit rng: Rng) -> Blend {
  every_blend = blend.all()
  every_blend[rng.below(every_blend.size)]
}

fn reads(tab: BrowserTab, mix: Blend, heat: Heat) -> Bool {
  look = Puzzle.numbered(1).glaze.fire(Recipe { blend: mix, heat })
  tab.texts(css(".readout")) == ["{mix.label()} {look.name()}"]
}

test "through any taps, drags, swipes, keys and heats, the map reads the last place pointed at" {
  set_time_limit(240s)
  (width, height) = each((390, 844), (320, 640), (1024, 768))
  tab = open_game(bowl_1, finished_bowl(), phone: (width, height))
  tab.tap("The hidden map")
  saved = all_saved(tab)
  var rng = random.new(width), heat = Heat.highest, mix = blend.even
  tap_at(tab, map, spot(tab, map, mix))
  for _ in 0..24 {
    expect reads(tab, mix, heat) and is_marked(tab, mix)
    match rng.below(6) {
      0 => {
        mix = any_blend(edit rng)
        tap_at(tab, map, spot(tab, map, mix))
      }
      1 | 2 => {
        // A drag starts on the mark, with the whole map in view.
        tab.scroll_by(map, 0.0, tab.bounding_box(map).y - 100.0)
        was = scrolled(tab)
        tab.finger_down(map, spot(tab, map, mix).0, spot(tab, map, mix).1)
        for _ in 0..2 {
          mix = any_blend(edit rng)
          tab.finger_move(map, spot(tab, map, mix).0, spot(tab, map, mix).1)
          expect reads(tab, mix, heat) and scrolled(tab) == was
        }

        tab.finger_up()
      }
      3 => {
        heat = Heat.all[rng.below(5)]
        tab.tap(heat.label())
      }
      4 => {
        tab.press_in(map, "left")
        mix = gesture.after_key(mix, "ArrowLeft") else panic("it's an arrow")
      }
      else => {
        tab.scroll_by(map, 0.0, tab.bounding_box(map).y - 100.0)
        expect swipe(tab, map, spot_outside(tab, map, 40, 80, -20), 0.0, 80.0) < 0.0
      }
    }
  }

  expect reads(tab, mix, heat) and all_saved(tab) == saved
}

test "a reading outlasts a second finger and a drag off the edge, but not pointing elsewhere" {
  set_time_limit(120s)
  tab = open_game(bowl_1, finished_bowl(), phone: (390, 844))
  tab.tap("The hidden map")
  (inside, other) = (spot(tab, map, blend_of(50, 25, 25)), spot(tab, map, blend_of(20, 20, 60)))
  beside = spot_outside(tab, map, 50, 75, -25)
  tab.finger_down(map, inside.0, inside.1)
  tab.finger_down(map, other.0, other.1, finger: 2)
  tab.finger_up(finger: 2)
  expect is_marked(tab, blend_of(50, 25, 25))
  tab.finger_move(map, beside.0, beside.1)
  tab.finger_up()
  expect tab.texts(css(".readout")) == ["A 50 · B 50 · C 0 glossy plum"]
  expect is_marked(tab, blend_of(50, 50, 0))

  tap_at(tab, map, beside)
  expect tab.texts(css(".readout")) == [""] and tab.count(css(".probe")) == 0

  // A mouse leaves no mark, and takes its reading with it.
  tap_at(tab, map, inside)
  expect readout_at(tab, blend_of(20, 20, 60)) == ["A 20 · B 20 · C 60 runny turquoise"]
  expect tab.count(css(".probe")) == 0
  tab.hover(css(".advice"))
  expect tab.texts(css(".readout")) == [""]
}
