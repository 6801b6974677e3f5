// A glazed bowl on a table, lit by a window at the upper left.
import ../rules/finish { Finish }
import ./color { Color, ease }
import ./noise { clouds }
import ./picture { Picture }
import ./skin { Skin, Spot }
import ./wheel { Column, Sight, rim_height, rim_length, rim_radius, tilt_cosine, tilt_sine }

// The part of the table that's pictured, in millimeters. `top` is above the middle of the foot.
const frame_width = 220.0
const frame_height = 176.0
const top = 142.0

// How far below the rim the outside was dipped.
const dip_line = 57.0

// A direction, where y is up and z is toward the front.
data Way { x: F64, y: F64, z: F64 }

const to_window = Way { x: -0.56, y: 0.62, z: 0.55 }
const to_eye = Way { x: 0.0, y: tilt_sine, z: tilt_cosine }

fn Way.dot(self, other: Way) -> F64 { @x * other.x + @y * other.y + @z * other.z }

pub fn paint(look: Finish, pattern: Int, width: Int) -> Picture {
  glaze = Skin.of(look, pattern)
  pixels_per_mm = F64(width) / frame_width
  var picture = Picture(width, (frame_height * pixels_per_mm).to_int_clamped())
  for column in 0..width {
    x = (F64(column) + 0.5) / pixels_per_mm - frame_width / 2.0
    for row, seen in wheel.sights(Column { x, top, rows: picture.height, pixels_per_mm }) {
      if seen is some(sight) {
        picture.set(column, row, shade(glaze, x, sight))
      } else {
        picture.set(column, row, color.black, shadow(x, F64(row) / pixels_per_mm - top))
      }
    }
  }

  picture
}

// How dark the table is, at a place to the right of the foot's middle and below it.
fn shadow(right: F64, below: F64) -> F64 {
  front = below / tilt_sine
  soft = ease(98.0, 20.0, ((right - 10.0) * (right - 10.0) + front * front * 1.6).sqrt())
  contact = ease(49.0, 36.0, (right * right + front * front).sqrt())
  soft * 0.6 + contact * 0.35
}

fn shade(glaze: Skin, x: F64, sight: Sight) -> Color {
  spot = spot_at(glaze, x, sight)
  normal = normal_at(x, sight, spot)

  // Less light finds its way to the bottom of the well, or in under the belly.
  openness = 0.45 + 0.55 * ease(0.0, 85.0, sight.ring.height)
  sun = max(normal.dot(to_window), 0.0) * past_rim(x, sight, to_window, 26.0)
  lit = glaze.color_at(spot).times(0.12 + 0.54 * openness + 0.6 * sun)

  facing = normal.dot(to_eye)
  mirrored = Way {
    x: 2.0 * facing * normal.x - to_eye.x,
    y: 2.0 * facing * normal.y - to_eye.y,
    z: 2.0 * facing * normal.z - to_eye.z,
  }

  glancing = ease(0.5, 0.0, facing) * 0.14
  reflection = room(mirrored) * past_rim(x, sight, mirrored, 4.0) + glancing
  lit.toward(color.white, min(reflection, 0.92) * glaze.gloss(spot))
}

fn spot_at(glaze: Skin, x: F64, sight: Sight) -> Spot {
  ring = sight.ring
  is_inside = ring.length < rim_length
  down = (ring.length - rim_length).abs()

  // The angle's seam is on the side that can't be seen.
  angle = x.atan2(if is_inside { -sight.front } else { sight.front })
  across = angle * 80.0 + (if is_inside { 600.0 } else { 0.0 })

  // Each side is laid flat as a cone would be, which hardly stretches the crystals.
  (from_tip, fan) = (172.0 - down, angle * 0.57)
  pooling = if is_inside { ease(35.0, 120.0, down) * 0.3 } else { ease(10.0, 80.0, down) * 0.12 }
  Spot {
    x: from_tip * fan.sin(),
    y: from_tip * fan.cos() * (if is_inside { -1.0 } else { 1.0 }),
    across,
    down,
    thickness: 1.0 + pooling - ease(9.0, 0.0, down) * 0.55,
    cover: if is_inside { 99.0 } else { dip_line + glaze.creep(across) * 32.0 - down },
  }
}

// The potter's fingers left rings in the wall, and the glaze's edge stands proud of the clay.
fn normal_at(x: F64, sight: Sight, spot: Spot) -> Way {
  ring = sight.ring
  wobble = clouds(spot.across / 22.0, spot.down / 12.0, 1) - 0.5
  lip = if spot.cover > 0.0 { ease(2.5, 0.0, spot.cover) * 0.5 } else { 0.0 }
  lean = (ring.length * 0.55 + wobble * 2.0).sin() * 0.035 + wobble * 0.05 - lip
  outward = (ring.outward - ring.upward * lean) / max(ring.radius, 0.001)
  upward = ring.upward + ring.outward * lean
  size = (1.0 + lean * lean).sqrt()
  Way { x: outward * x / size, y: upward / size, z: outward * sight.front / size }
}

// Whether a ray from inside the bowl gets out over the rim, from 0 to 1.
fn past_rim(x: F64, sight: Sight, ray: Way, softness: F64) -> F64 {
  if sight.ring.length >= rim_length - 4.0 { return 1.0 }
  if ray.y < 0.01 { return 0.0 }
  travel = (rim_height - sight.ring.height) / ray.y
  (exit_x, exit_z) = (x + ray.x * travel, sight.front + ray.z * travel)
  ease(rim_radius + softness, rim_radius - softness, (exit_x * exit_x + exit_z * exit_z).sqrt())
}

// How bright the room is in one direction. It has a window with panes, and a sunlit bench below.
fn room(ray: Way) -> F64 {
  toward = ray.dot(to_window)
  (sideways, upward) = ((ray.x * 0.7 + ray.z * 0.71).abs(), (ray.y - 0.56).abs())
  frame = ease(0.25, 0.17, sideways) * ease(0.25, 0.17, upward) * ease(0.0, 0.1, toward)
  panes = ease(0.0, 0.04, min(sideways, upward))
  bench = ease(0.13, 0.05, (ray.x + 0.55).abs()) * ease(-0.95, -0.6, ray.y) * ease(0.0, -0.1, ray.y)
  frame * (0.3 + panes * 0.3) + ease(0.6, 1.0, toward) * 0.12 + bench * 0.3
}
