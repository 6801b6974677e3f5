// What the pointer and the keys do on the mixing chart. A tile is only loaded or moved when the
// pointer is let go, so a gesture that's interrupted changes nothing.
import widgets/toasts
import ../chart/gesture { Gesture }
import ../chart/scene { Scene }
import ../choice
import ../cup
import ../desk
import ../kiln
import ../potter
import ../shelves
import ../studio
import ./triangle

var held: Gesture? = none

// The load as it would be if the pointer were let go now.
live load = match @held?.grip {
  some(:raw_tile(lifted)) => desk.progress.load.map(it => if it == lifted { cup.mix } else { it })
  else => desk.progress.load
}

// What the chart draws, which is also what a press lands on.
pub live shown = Scene {
  tiles: potter.tiles,
  heat: desk.progress.heat,
  load: @load,
  mix: cup.mix,
  in_hand: shelves.tile_in_hand,
}

task let_go {
  restart on desk.current, choice.index

  @held = none
}

pub fn press(event: PointerEvent) {
  place = triangle.place_of(event)
  if event.button != 0 or @held is not none or kiln.is_firing { return }
  if not triangle.reaches(place) { return }

  grip = gesture.grip_at(place, @shown, event.touch)
  @held = Gesture { pointer: event.id, start: place, grip }
  move(event)
}

pub fn move(event: PointerEvent) {
  triangle.hover(event)
  if edit @held is some(current) and current.pointer == event.id {
    cup.drag_mix(current.follow(triangle.place_of(event)))
  }
}

pub fn release(event: PointerEvent) {
  ended = @held else return
  if ended.pointer != event.id { return }

  @held = none
  cup.drop_mix()
  match ended.grip {
    :raw_tile(lifted) => studio.move_tile(lifted, cup.mix)
    :fired_tile(tile) if not ended.has_moved => shelves.pick_up(tile)
    else => load_tile()
  }
}

pub fn cancel() {
  if @held.take() is not none { cup.cancel_drag() }
}

pub fn press_key(event: KeyEvent) {
  if triangle.is_for_browser(event) { return }
  if triangle.follow_arrow(event, cup.mix) is some(next) {
    cup.set_mix(next)
  } else if event.key == "Enter" {
    load_tile()
  } else if event.key == "Escape" {
    cancel()
  }
}

fn load_tile() {
  if desk.stage != :testing { return }
  if desk.progress.has_room() { studio.add_tile(cup.mix) } else { say_kiln_is_full() }
}

// It isn't said again while it's still showing.
action say_kiln_is_full() {
  skip if running

  toasts.show("The kiln holds six tiles. Drag one to move it, or fire them.", duration: 5s)
  await sleep(5s)
}
