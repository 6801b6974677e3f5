// The whole triangle, glazed as if every blend had been fired at once.
import ../paint/color { Color, ease }
import ../paint/picture { Picture }
import ../paint/skin { Skin, Spot }
import ../rules/glaze { Glaze }
import ../rules/point { Point }
import ../rules/recipe { Heat }
import ./layout

// The melting point changes by this many degrees from one contour line to the next.
pub const contour_step = 25.0

// The textures are drawn as if a percentage point were this many millimeters across.
const mm_per_point = 4.6

// The picture covers the chart's whole canvas, and is `width` pixels across.
pub fn paint(glaze: Glaze, heat: Heat, width: Int) -> Picture {
  units_per_pixel = layout.width / F64(width)
  var map = Picture(width, (layout.height / units_per_pixel).round().to_int_clamped())
  for row in 0..map.height {
    for column in 0..width {
      place = layout.from_canvas(
        (F64(column) + 0.5) * units_per_pixel,
        (F64(row) + 0.5) * units_per_pixel,
      )
      if place.is_on_chart(slack: 0.5) { map.set(column, row, shade(glaze, heat, place)) }
    }
  }

  map
}

fn shade(glaze: Glaze, heat: Heat, place: Point) -> Color {
  (x, y) = (place.x * mm_per_point, place.y * mm_per_point + 400.0)
  spot = Spot { x, y, across: x, down: y, thickness: 1.0, cover: 99.0 }
  Skin.of(glaze.fire_at(place, heat), 0).color_at(spot).times(relief(glaze, place))
}

// Shows the melting point as land, with contour lines and a light from the top left.
fn relief(glaze: Glaze, place: Point) -> F64 {
  here = glaze.melting_point(place)
  east = glaze.melting_point(Point { ..place, x: place.x + 1.0 }) - here
  south = glaze.melting_point(Point { ..place, y: place.y + 1.0 }) - here
  steepness = (east * east + south * south).sqrt() + 0.05
  to_contour = (here - (here / contour_step).round() * contour_step).abs() / steepness
  (0.97 + (east + south) * 0.016) * (1.0 - ease(0.2, 0.05, to_contour) * 0.3)
}
