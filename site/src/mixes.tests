import json
import random { Rng }
import test_tabs { BrowserTab, css, role, wait }
import ./helpers {
  all_firings, as_shown, blend_of, board, bowl_1, bowls_key, click_chart, cousin_blend, first_ring,
  her_blend, load_shown, mix_shown, open_game, open_kiln, open_studio, point_at, rack_shown,
  save_after, set_mix,
}
import ./rules/book { Book, BowlBook }

with test_tabs

test "a reload keeps the pot's recipe, and the page still asks before firing it" {
  set_time_limit(120s)
  tab = open_game(bowl_1, all_firings())
  set_mix(tab, her_blend)
  tab.click("1300 °C")
  tab.reload()
  expect tab.texts(css(".kiln-side .recipe")) == ["A 61 · B 16 · C 23 at 1300 °C"]
  tab.click("Glaze and fire the pot")
  expect tab.has_text(css("dialog"), "It will be A 61 · B 16 · C 23 at 1300 °C.")
  tab.click("Fire it")
  wait(4s)
  open_kiln(tab)
  expect tab.texts(css(".score")) == ["100% like the bowl"]
}

test "each bowl remembers its own mix, which doesn't start its game" {
  set_time_limit(120s)
  tab = open_studio()
  set_mix(tab, blend_of(20, 70, 10))
  tab.click("Another bowl")
  expect tab.address() == "/?bowl=2" and mix_shown(tab) == "34% 33% 33%"
  set_mix(tab, blend_of(50, 25, 25))
  tab.back()
  expect mix_shown(tab) == "20% 70% 10%"
  tab.forward()
  set_mix(tab, blend_of(51, 25, 24))
  tab.click("Your pots")
  expect tab.has_text(css("dialog"), "The shelf is bare.")
  tab.visit("/")
  expect tab.address() == "/?bowl=1" and mix_shown(tab) == "20% 70% 10%"
}

test "two tabs each have their own mix, and a reload gets the one that was set last" {
  set_time_limit(120s)
  (first, second) = (open_studio(), open_studio())
  set_mix(first, cousin_blend)
  expect mix_shown(second) == "34% 33% 33%"
  set_mix(second, her_blend)
  wait(1s)
  expect mix_shown(first) == "63% 18% 19%"
  first.reload()
  expect mix_shown(first) == "61% 16% 23%"
}

test "a tab that missed a firing doesn't take it back by setting its mix" {
  set_time_limit(120s)
  tab = open_studio()
  fired = save_after(bowl_1, all_firings()[..2])
  tab.store(:unsent, bowls_key, fired, is_heard: false)
  set_mix(tab, blend_of(50, 25, 25))
  tab.reload()
  expect rack_shown(tab) == as_shown(first_ring)
  expect tab.is_visible("Firing 2 of 4") and mix_shown(tab) == "50% 25% 25%"
  expect tab.stored(:unsent, bowls_key) == fired
}

// Each way to set the mix. None of them moves a tile, if the kiln is full or the tiles are used up.
type Control = slider | slider_drag | nudge | arrow | click | drag | fired_tile | tile_recipe

fn drag_slider(tab: BrowserTab, parts: [F64]) {
  slider = tab.bounding_box("Bucket A")
  for i, part in parts {
    tab.point_at("Bucket A", slider.width * part, slider.height / 2.0)
    if i == 0 { tab.pointer_down() }
  }
}

// The blends here are clear of every tile.
fn drag_on_chart(tab: BrowserTab, a: Int) {
  point_at(tab, blend_of(90, 5, 5))
  tab.pointer_down()
  point_at(tab, blend_of(a, 10, 90 - a))
}

fn use_control(tab: BrowserTab, control: Control, edit rng: Rng) {
  a = rng.between(74, 84)
  match control {
    :slider => tab.type("Bucket A", if tab.value("Bucket A") == "{a}" { "70" } else { "{a}" })
    :slider_drag => drag_slider(tab, [0.5, F64(a) / 100.0])
    :nudge => tab.click("More B")
    :arrow => tab.press_in(board, "down")
    :click => click_chart(tab, blend_of(a, 5, 95 - a))
    :drag => drag_on_chart(tab, a)
    :fired_tile => click_chart(tab, blend_of(11, 59, 30))
    :tile_recipe => tab.click("Use this recipe")
  }

  if control is :slider_drag | :drag { tab.pointer_up() }
}

// Bowl 1 is ready for its pot, and bowl 2 has had a firing and has a full kiln.
fn two_games() -> Text {
  var saved = book.read<BowlBook>(save_after(bowl_1, all_firings())) else panic("it's a save")
  for move in all_firings()[..3] { saved.play(2, move) }
  json.encode(saved)
}

test "whichever control sets the mix, a reload brings it back" {
  set_time_limit(120s)
  tab = open_studio(address: "/?bowl={each(1, 2)}", bowls: two_games())
  var rng = random.new(1)
  for control in Control.all {
    earlier = mix_shown(tab)
    use_control(tab, control, edit rng)
    chosen = mix_shown(tab)
    tab.reload()
    expect chosen != earlier and mix_shown(tab) == chosen
  }
}

test "two tabs at two bowls agree with a plain model of their mixes, and change no game" {
  set_time_limit(240s)
  save = two_games()
  tabs = [open_studio(address: "/?bowl=1", bowls: save), open_studio(address: "/?bowl=1")]
  var bowls = [1, 1], set_last = Map<Int, Text>()
  var shown: List<Text> = ["34% 33% 33%", "34% 33% 33%"]
  var rng = random.new(each(0..3))
  for _ in 0..24 {
    i = rng.below(2)
    tab = tabs[i]
    match rng.below(8) {
      0..=3 => {
        use_control(tab, Control.all[rng.below(Control.all.size)], edit rng)
        shown[i] = mix_shown(tab)
        set_last[bowls[i]] = shown[i]
      }
      4 => {
        drag_on_chart(tab, 80)
        tab.press("escape")
        tab.pointer_up()
      }
      5 => {
        if bowls[i] == 1 { tab.click("Another bowl") } else { tab.back() }
        bowls[i] = 3 - bowls[i]
        shown[i] = set_last.get(bowls[i]) else "34% 33% 33%"
      }
      else => {
        tab.reload()
        shown[i] = set_last.get(bowls[i]) else "34% 33% 33%"
      }
    }

    expect mix_shown(tabs[0]) == shown[0] and mix_shown(tabs[1]) == shown[1]
    expect book.read<BowlBook>(tab.stored(:unsent, bowls_key) else "")?.games
      == book.read<BowlBook>(save)?.games
  }
}

test "a drag counts once it's let go, and not before" {
  set_time_limit(120s)
  (tab, other) = (open_studio(), open_studio())
  set_mix(tab, blend_of(20, 70, 10))
  if each(true, false) { drag_on_chart(tab, 80) } else { drag_slider(tab, [0.5, 0.8]) }
  dragged = mix_shown(tab)
  other.reload()
  expect dragged != "20% 70% 10%" and mix_shown(other) == "20% 70% 10%"
  tab.pointer_up()
  other.reload()
  expect mix_shown(tab) == dragged and mix_shown(other) == dragged
}

// The browser reports no change for this, though the other two shares have moved.
test "a slider that's dragged out and back sets the mix too" {
  set_time_limit(120s)
  tab = open_studio()
  drag_slider(tab, [0.5])
  tab.pointer_up()
  drag_slider(tab, [0.5, 1.0, 0.5])
  tab.pointer_up()
  expect mix_shown(tab) == "50% 0% 50%"
  tab.reload()
  expect mix_shown(tab) == "50% 0% 50%"
}

test "a mix that can't be read, or isn't a blend, is the even one, and costs nothing else" {
  set_time_limit(120s)
  tab = open_game(bowl_1, all_firings()[..2])
  expect mix_shown(tab) == "34% 33% 33%"

  // These are written out, since they have to be read as they are whatever the page comes to write.
  tab.store(:unsent, "three-buckets-mix/2", `{"a":20,"b":70,"c":10}`)
  for damaged in [
    `{"a":50,"b":50,"c":1}`, `{"a":101,"b":-1,"c":0}`, `{"a":49.5,"b":49.5,"c":1}`, `{"a":100}`,
    `{"a":61,"b":1`, "null", "",
  ] {
    tab.store(:unsent, "three-buckets-mix/1", damaged)
    tab.reload()
    expect mix_shown(tab) == "34% 33% 33%" and rack_shown(tab).size == 6
  }

  tab.click("More A")
  tab.reload()
  expect mix_shown(tab) == "35% 33% 32%"
  tab.click("Another bowl")
  expect mix_shown(tab) == "20% 70% 10%"
}

test "a mix that can't be saved is reported once, and kept until the page is closed" {
  set_time_limit(120s)
  tab = open_studio()
  tab.set_storage_full(true)
  set_mix(tab, blend_of(20, 70, 10))
  expect tab.count(css(".toast")) == 1 and tab.has_text(css(".toast"), "couldn’t save your mix")
  tab.click("Another bowl")
  tab.back()
  expect mix_shown(tab) == "20% 70% 10%"

  tab.set_storage_full(false)
  set_mix(tab, her_blend)
  tab.click("Another bowl")
  tab.back()
  expect mix_shown(tab) == "61% 16% 23%"
}

test "the mix can be set while the kiln is hot, and is remembered" {
  set_time_limit(120s)
  tab = open_game(bowl_1, all_firings()[..1])
  tab.click("Fire at 1240 °C")
  set_mix(tab, her_blend)
  expect tab.is_visible("Firing…")
  wait(2s)
  tab.reload()
  expect mix_shown(tab) == "61% 16% 23%" and rack_shown(tab)[0] == "34·33·33"
}

test "a mix that's saved, here or in another tab, takes no move that couldn't be" {
  set_time_limit(120s)
  (tab, other) = (open_studio(), open_studio())
  tab.set_storage_full(true)
  tab.click("Fill around it")
  tab.set_storage_full(false)
  set_mix(tab, blend_of(20, 70, 10))
  set_mix(other, her_blend)
  wait(1s)
  expect load_shown(tab).size == 6 and tab.has_text(role(:alert), "couldn't be saved")
}
