import ../rules/blend
import ../rules/finish { Finish, Surface }
import ../rules/recipe { Recipe }

fn cobalt(surface: Surface, melt: finish.Melt) -> Piece {
  Piece {
    recipe: Recipe { blend: blend.even, heat: :middle },
    finish: Finish { surface, hue: 250, depth: 60, melt },
  }
}

fn pixel(tile: Picture, x: Int, y: Int) -> List<Int> {
  at = (y * tile.width + x) * 4
  tile.bytes[at..at + 4].map(byte => Int(byte))
}

// Clay is redder than it's blue, and cobalt isn't.
fn glazed_pixels_in_row(tile: Picture, y: Int) -> Int {
  List.filled_by(tile.width, x => pixel(tile, x, y)).count(rgba => rgba[2] > rgba[0])
}

test "a tile has a glazed face, a bare foot and a hole" {
  tile = paint(cobalt(:glossy, 40))
  expect glazed_pixels_in_row(tile, 90) > 125 and glazed_pixels_in_row(tile, 150) == 0
  expect pixel(tile, 66, 90)[3] == 255 and pixel(tile, 66, 19)[3] == 0
}

test "only a runny glaze drips onto the foot" {
  expect glazed_pixels_in_row(paint(cobalt(:runny, 130)), 143) > 10
  expect glazed_pixels_in_row(paint(cobalt(:crystalline, 100)), 143) == 0
}

test "each surface looks different" {
  expect Set.of(Surface.all.map(surface => paint(cobalt(surface, 60)).bytes)).size == 4
}

test "a chalky tile doesn't give away its depth" {
  deep = cobalt(:chalky, -20)
  expect paint(deep) == paint(Piece { ..deep, finish: Finish { ..deep.finish, depth: 5 } })
}
