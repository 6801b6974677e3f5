// Scrolling never changes a mix or a game, wherever the finger lands.
import random
import test_tabs { BrowserTab, css }
import ./helpers {
  all_firings, all_saved, bowl_1, cousin_blend, her_set, map, open_game, pot_of, pots_of, scrolled,
  set_1,
}
import ./rules/challenge { Challenge }
import ./rules/move { Move }

with test_tabs

const whole_page = css(".studio")

const controls =
  css("a, input, button:not(.rack *), .rack li:first-child button, [role=application]")

// All that the page shows, with its fields' values, and all that it has saved.
fn state_of(tab: BrowserTab) -> (Text, List<Text?>) { (tab.screen(), all_saved(tab)) }

type Scene = loading | choosing | map

fn open_at(scene: Scene, width: Int, height: Int, played: Challenge) -> BrowserTab {
  pot = if played is :set(_) { pots_of(her_set, :low) } else { pot_of(cousin_blend, :middle) }

  moves: List<Move> = match scene {
    :loading => all_firings()[..3]
    :choosing => all_firings()
    :map => all_firings() + [pot, :open_kiln]
  }

  tab = open_game(played, moves, phone: (width, height))
  if scene == :map { tab.tap("The hidden map") }
  tab
}

test "a swipe from any control changes nothing, from the moment that the finger lands" {
  set_time_limit(300s)
  (scene, width, height, played) = each(
    (Scene.loading, 390, 664, bowl_1),
    (Scene.choosing, 844, 390, set_1),
    (Scene.map, 360, 640, set_1),
  )
  tab = open_at(scene, width, height, played)
  var rng = random.new(width)
  (found, top) = (state_of(tab), scrolled(tab))
  for box in tab.bounding_boxes(controls) {
    // A triangle is for dragging in, so its picture is touched beside it.
    part = if box.height > 300.0 { 0.05 } else { 0.1 + 0.8 * rng.float() }
    (x, y) = (box.x + box.width * part, top + box.y + box.height / 2.0)
    tab.scroll_by(whole_page, 0.0, y - scrolled(tab) - F64(height) / 2.0)
    tab.finger_down(whole_page, x, y)
    expect state_of(tab) == found

    // A thumb wobbles, and then goes off at a slant, whichever way the page has room.
    was = scrolled(tab)
    down = if was > 0.0 { min(90.0, F64(height) - y + was - 1.0) } else { -min(90.0, y - 1.0) }
    right = (rng.float() - 0.5) * down
    tab.finger_move(whole_page, x + 6.0 * rng.float() - 3.0, y)
    tab.finger_move(whole_page, (x + right).clamp(1.0, F64(width) - 1.0), y + down)
    expect scrolled(tab) != was and state_of(tab) == found
    tab.finger_up()
    expect state_of(tab) == found
  }
}
