// The bowl's shape, and which part of it each pixel sees. Lengths are in millimeters, and heights
// are measured up from the table.

// The bowl is seen from a little above, so these are the sine and cosine of 25 degrees.
pub const tilt_sine = 0.4226
pub const tilt_cosine = 0.9063

pub const rim_radius = 100.0
pub const rim_height = 102.0

// A point of the outline, which runs from the middle of the well, over the rim, to the foot. The
// `length` along it starts from 0, and `outward` and `upward` are the way that the surface faces.
pub data Ring { radius: F64, height: F64, length: F64, outward: F64, upward: F64 }

const corners = [
  (0.0, 20.0), (24.0, 20.5), (56.0, 33.0), (79.0, 57.0), (89.5, 84.0), (95.0, 100.0),
  (97.0, 103.0), (101.0, 102.5), (100.0, 98.5), (95.0, 83.0), (86.0, 54.0), (64.0, 27.0),
  (41.0, 16.0), (38.0, 14.0), (38.0, 11.0), (38.0, 1.0), (37.0, 0.0),
]

const outline: List<Ring> = trace_outline()

// How far along the outline the top of the rim is.
pub const rim_length: F64 = outline.max_by(ring => ring.height)?.length else 0.0

fn trace_outline() -> List<Ring> {
  var points: List<(F64, F64)> = corners.map(corner => corner)
  for _ in 0..3 { points = cut_corners(points) }

  var rings = List<Ring>(), length = 0.0
  for i, (radius, height) in points {
    (before, after) = (points[max(i - 1, 0)], points[min(i + 1, points.size - 1)])
    (run, climb) = (after.0 - before.0, after.1 - before.1)
    span = run.hypot(climb)
    length += (radius - before.0).hypot(height - before.1)
    rings.push(Ring { radius, height, length, outward: -climb / span, upward: run / span })
  }

  rings
}

// One round of Chaikin's smoothing, which keeps both ends where they are.
fn cut_corners(points: [(F64, F64)]) -> List<(F64, F64)> {
  var smoother: List<(F64, F64)> = [points[0]]
  for i in 1..points.size {
    (from, to) = (points[i - 1], points[i])
    smoother.push((mix(from.0, to.0, 0.25), mix(from.1, to.1, 0.25)))
    smoother.push((mix(from.0, to.0, 0.75), mix(from.1, to.1, 0.75)))
  }

  smoother.push(points[points.size - 1])
  smoother
}

// A point of the surface: its ring, and how far it is in front of the bowl's axis.
pub data Sight { ring: Ring, front: F64 }

// How far above the middle of the foot it appears.
fn Sight.elevation(self) -> F64 { @ring.height * tilt_cosine - @front * tilt_sine }

fn Sight.nearness(self) -> F64 { @ring.height * tilt_sine + @front * tilt_cosine }

// A column of pixels, whose first row is `top` above the middle of the foot.
pub data Column { x: F64, top: F64, rows: Int, pixels_per_mm: F64 }

// Slices the bowl along a column, and keeps the nearest point of the slice for each pixel.
pub fn sights(column: Column) -> List<Sight?> {
  var seen: List<Sight?> = List.filled(column.rows, none)
  for i in 1..outline.size {
    (from, to) = clip(outline[i - 1], outline[i], column.x.abs()) else continue
    for side in [-1.0, 1.0] {
      plot(edit seen, column, on_slice(from, column.x, side), on_slice(to, column.x, side))
    }
  }

  seen
}

// The part of a step along the outline that's wide enough to reach the slice.
fn clip(from: Ring, to: Ring, reach: F64) -> (Ring, Ring)? {
  if from.radius < reach and to.radius < reach { return none }
  if from.radius >= reach and to.radius >= reach { return (from, to) }
  crossing = between(from, to, (reach - from.radius) / (to.radius - from.radius))
  if from.radius < reach { (crossing, to) } else { (from, crossing) }
}

fn on_slice(ring: Ring, x: F64, side: F64) -> Sight {
  Sight { ring, front: side * max(ring.radius * ring.radius - x * x, 0.0).sqrt() }
}

fn plot(edit seen: List<Sight?>, column: Column, from: Sight, to: Sight) {
  start = (column.top - from.elevation()) * column.pixels_per_mm
  end = (column.top - to.elevation()) * column.pixels_per_mm
  first_row = min(start, end).ceil().to_int_clamped(0, column.rows)
  end_row = max(start, end).ceil().to_int_clamped(0, column.rows)
  for row in first_row..end_row {
    part = (F64(row) - start) / (end - start)
    sight = Sight {
      ring: between(from.ring, to.ring, part),
      front: mix(from.front, to.front, part),
    }

    if seen[row] is some(other) and other.nearness() > sight.nearness() { continue }
    seen[row] = sight
  }
}

fn between(from: Ring, to: Ring, part: F64) -> Ring {
  Ring {
    radius: mix(from.radius, to.radius, part),
    height: mix(from.height, to.height, part),
    length: mix(from.length, to.length, part),
    outward: mix(from.outward, to.outward, part),
    upward: mix(from.upward, to.upward, part),
  }
}

fn mix(from: F64, to: F64, part: F64) -> F64 { from + (to - from) * part }
