// What the pointer and the keys do on the hidden map, which is to pick a blend to read out.
import ../cup
import ../rules/blend { Blend }
import ./touch
import ./triangle

// Until something has been read, the arrow keys start from `start`.
pub helper reader(start: Blend) {
  // The blend that a finger or the arrow keys have reached. It's read out until a mouse takes over,
  // or a tap beside the triangle puts it away.
  pub var marked: Blend? = none
  pub live reading: Blend? = if @marked is none { triangle.hovered } else { @marked }

  live finger = touch.tracer(on.tap_outside: @marked = none)

  pub fn press(event: PointerEvent) {
    @finger.press(event)
    point(event)
  }

  pub fn point(event: PointerEvent) {
    // Reading the map changes no mix and no game.
    claim never uses Storage.set
    claim cup.drag_mix never called

    if @finger.is_tracing(event) {
      if triangle.blend_under(event) is some(mix) { @marked = mix }
    } else if not event.touch {
      @marked = none
      triangle.hover(event)
    }
  }

  pub fn lift(event: PointerEvent) { @finger.lift(event) }

  pub fn cancel(event: PointerEvent) { @finger.cancel(event) }

  pub fn press_key(event: KeyEvent) {
    if triangle.follow_arrow(event, @reading else start) is some(next) { @marked = next }
  }
}
