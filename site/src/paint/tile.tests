import ../rules/finish { Finish, Surface }
import ./helpers { cobalt, pixel }

fn glazed_pixels_in_row(tile: Picture, y: Int) -> Int {
  List.filled_by(tile.width, x => pixel(tile, x, y)).count(it => it.is_cobalt())
}

test "a tile has a glazed face, a bare foot and a hole" {
  tile = paint(cobalt(:glossy, 40))
  expect glazed_pixels_in_row(tile, 90) > 125 and glazed_pixels_in_row(tile, 150) == 0
  expect pixel(tile, 66, 90).opacity == 255 and pixel(tile, 66, 19).opacity == 0
}

test "only a runny glaze drips onto the foot" {
  expect glazed_pixels_in_row(paint(cobalt(:runny, 130)), 143) > 10
  expect glazed_pixels_in_row(paint(cobalt(:crystalline, 100)), 143) == 0
}

test "each surface looks different" {
  expect Set.of(Surface.all.map(surface => paint(cobalt(surface, 60)).bytes)).size == 4
}

test "a chalky tile doesn't give away its depth" {
  deep = cobalt(:chalky, -20)
  expect paint(deep) == paint(Piece { ..deep, finish: Finish { ..deep.finish, depth: 5 } })
}
