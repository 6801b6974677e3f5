// A test tile: a slab with a hole to hang it by, two ridges, and a foot that's left bare.
import ../rules/game { Piece }
import ./color { Color, ease }
import ./picture { Picture }
import ./skin { Skin, Spot }

// These are in millimeters.
const width = 44.0
const height = 56.0
const dip_line = 41.0

const pixels_per_mm = 3.0

pub fn paint(piece: Piece) -> Picture {
  glaze = Skin.of(piece.finish, piece.recipe.pattern())
  var tile = Picture(132, 168)
  for row in 0..tile.height {
    for column in 0..tile.width {
      (x, y) = ((F64(column) + 0.5) / pixels_per_mm, (F64(row) + 0.5) / pixels_per_mm)
      inset = inset_at(x, y)
      if inset > 0.0 {
        tile.set(column, row, shade(glaze, x, y, inset), inset * pixels_per_mm)
      }
    }
  }

  tile
}

// How far a place is from the tile's outline or its hole. It's negative off the tile.
fn inset_at(x: F64, y: F64) -> F64 {
  corner = 5.0
  right = (x - width / 2.0).abs() - (width / 2.0 - corner)
  down = (y - height / 2.0).abs() - (height / 2.0 - corner)
  outside = length(max(right, 0.0), max(down, 0.0)) + min(max(right, down), 0.0)
  min(corner - outside, length(x - width / 2.0, y - 6.5) - 2.0)
}

// The height of the tile's face, which is rounded at its edges.
fn relief(x: F64, y: F64) -> F64 { ease(-2.6, 2.6, inset_at(x, y)) * 3.0 + ridge(y) * 0.42 }

fn ridge(y: F64) -> F64 { ease(2.4, 0.0, min((y - 14.5).abs(), (y - 19.5).abs())) }

fn shade(glaze: Skin, x: F64, y: F64, inset: F64) -> Color {
  spot = Spot {
    x,
    y,
    across: x,
    down: y,
    thickness: 1.0 - ridge(y) * 0.12 - ease(1.6, 0.0, inset) * 0.3,
    cover: dip_line + glaze.creep(x) * 13.0 - y,
  }

  // The light comes from the top left, where a window shows in the gloss.
  facing = (relief(x + 0.2, y + 0.3) - relief(x - 0.2, y - 0.3)) / 0.7
  glint = ease(0.25, 0.7, facing) * 0.6
  window = ease(0.0, 1.2, min(x - 5.0, 9.0 - x)) * ease(3.0, 8.0, y) * ease(42.0, 10.0, y) * 0.42
  lit = glaze.color_at(spot).times(1.03 + facing * 0.3 - y / height * 0.1)
  lit.toward(color.white, max(glint, window) * glaze.gloss(spot))
}

fn length(x: F64, y: F64) -> F64 { (x * x + y * y).sqrt() }
