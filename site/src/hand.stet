// The pointer on the chart. A tile is only placed or moved when the pointer is let go, so a gesture
// that's interrupted changes nothing.
import browser
import widgets/toasts
import ./chart/gesture { Gesture }
import ./chart/layout
import ./chart/scene { Scene }
import ./choice
import ./cup
import ./desk
import ./kiln
import ./potter
import ./rules/blend { Blend }
import ./rules/point { Point }
import ./shelves
import ./studio

var held: Gesture? = none

// The blend that a mouse is over.
pub var hovered: Blend? = none

// The load as it would be if the pointer were let go now.
live load = match @held?.grip {
  some(:raw_tile(lifted)) => desk.progress.load.map(it => if it == lifted { cup.mix } else { it })
  else => desk.progress.load
}

// What the chart draws, which is also what a press lands on.
pub live shown = Scene {
  tiles: potter.tiles,
  heat: desk.progress.heat,
  load: @load,
  mix: cup.mix,
  in_hand: shelves.tile_in_hand,
}

// A press this many percentage points outside the triangle still counts as on its edge.
const slack = 5.0

task let_go {
  restart on desk.current, choice.index

  @held = none
}

pub fn press(event: PointerEvent) {
  place = place_of(event)
  if event.button != 0 or @held is not none or kiln.is_firing { return }
  if not place.is_on_chart(slack: slack) { return }

  grip = gesture.grip_at(place, @shown, event.touch)
  @held = Gesture { pointer: event.id, start: place, grip }
  move(event)
}

pub fn blend_under(event: PointerEvent) -> Blend? {
  place = place_of(event)
  if place.is_on_chart(slack: slack) { place.nearest_blend() } else { none }
}

pub fn hover(event: PointerEvent) { @hovered = blend_under(event) }

pub fn move(event: PointerEvent) {
  hover(event)
  if edit @held is some(current) and current.pointer == event.id {
    cup.drag_mix(current.follow(place_of(event)))
  }
}

pub fn release(event: PointerEvent) {
  ended = @held else return
  if ended.pointer != event.id { return }

  @held = none
  cup.drop_mix()
  match ended.grip {
    :raw_tile(lifted) => studio.move_tile(lifted, cup.mix)
    :fired_tile(tile) if not ended.has_moved => shelves.pick_up(tile)
    else => load_tile()
  }
}

pub fn cancel() {
  if @held.take() is not none { cup.cancel_drag() }
}

// Whether the latest finger landed on a page that was still coasting from a swipe. It came to stop
// the page or to swipe again, so it's no tap.
pub var has_caught_scroll = false

// A browser lets no page cancel such a touch. It says the same of one that lands outside every
// listener, as a tap just beside a slider could, so this has to listen to the whole table.
pub fn land(touch_start: EventHandle) {
  @has_caught_scroll = browser.event_of(touch_start)?.cancelable == false
  if @has_caught_scroll { cancel() }
}

pub fn leave() { @hovered = none }

// Keys such as Alt+Left belong to the browser.
fn is_for_browser(event: KeyEvent) -> Bool { event.alt or event.ctrl or event.meta }

// Where an arrow key leads from a blend, or none for any other key.
pub fn follow_arrow(event: KeyEvent, from: Blend) -> Blend? {
  if is_for_browser(event) { return none }
  next = try gesture.after_key(from, event.key)
  event.prevent_default()
  next
}

pub fn press_key(event: KeyEvent) {
  if is_for_browser(event) { return }
  if follow_arrow(event, cup.mix) is some(next) {
    cup.set_mix(next)
  } else if event.key == "Enter" {
    load_tile()
  } else if event.key == "Escape" {
    cancel()
  }
}

fn load_tile() {
  if desk.stage != :testing { return }
  if desk.progress.has_room() { studio.add_tile(cup.mix) } else { say_kiln_is_full() }
}

// It isn't said again while it's still showing.
action say_kiln_is_full() {
  skip if running

  toasts.show("The kiln holds six tiles. Drag one to move it, or fire them.", duration: 5s)
  await sleep(5s)
}

fn place_of(event: PointerEvent) -> Point {
  scale = layout.width / event.width
  layout.from_canvas(event.x * scale, event.y * scale)
}
