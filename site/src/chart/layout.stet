// Where the mixing triangle lies on its canvas. The canvas's units are the same at any size.
import ../rules/blend { Blend, Bucket }
import ../rules/point { Point }

pub const width = 600.0
pub const height = 560.0

// One percentage point along a side is this many of the canvas's units.
pub const zoom = 4.8

const middle_x = 300.0
const middle_y = 357.0

pub fn to_canvas(place: Point) -> (F64, F64) {
  (middle_x + place.x * zoom, middle_y + place.y * zoom)
}

pub fn from_canvas(x: F64, y: F64) -> Point {
  Point { x: (x - middle_x) / zoom, y: (y - middle_y) / zoom }
}

pub fn position(mix: Blend) -> (F64, F64) { to_canvas(point.of(mix)) }

pub table corner(bucket: Bucket) -> Blend {
  :a => Blend { a: 100, b: 0, c: 0 }
  :b => Blend { a: 0, b: 100, c: 0 }
  :c => Blend { a: 0, b: 0, c: 100 }
}

// The closest of some blends to a place, if it's no further than `reach` percentage points.
pub fn closest(blends: [Blend], place: Point, reach: F64) -> Blend? {
  found = try blends.min_by(mix => point.of(mix).distance(place))
  if point.of(found).distance(place) <= reach { found } else { none }
}
