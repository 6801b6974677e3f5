// Where the pointer is on a triangle, and where an arrow key leads. The mixing chart and the hidden
// map both use this, since they're the same triangle, and take turns in the same part of the page.
import ../chart/gesture
import ../chart/layout
import ../rules/blend { Blend }
import ../rules/point { Point }

// A press this many percentage points outside the triangle still counts as on its edge.
const slack = 5.0

// The blend that a mouse is over. If the mouse rests while one triangle gives way to the other, its
// reading carries over.
pub var hovered: Blend? = none

pub fn hover(event: PointerEvent) { @hovered = blend_under(event) }

pub fn leave() { @hovered = none }

pub fn place_of(event: PointerEvent) -> Point {
  scale = layout.width / event.width
  layout.from_canvas(event.x * scale, event.y * scale)
}

pub fn reaches(place: Point) -> Bool { place.is_on_chart(slack: slack) }

pub fn blend_under(event: PointerEvent) -> Blend? {
  place = place_of(event)
  if reaches(place) { place.nearest_blend() } else { none }
}

// Keys such as Alt+Left belong to the browser.
pub fn is_for_browser(event: KeyEvent) -> Bool { event.alt or event.ctrl or event.meta }

// Where an arrow key leads from a blend, or none for any other key.
pub fn follow_arrow(event: KeyEvent, from: Blend) -> Blend? {
  if is_for_browser(event) { return none }
  next = try gesture.after_key(from, event.key)
  event.prevent_default()
  next
}
