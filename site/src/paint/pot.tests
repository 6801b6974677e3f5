import ../rules/game { Piece }
import ./helpers { cobalt, pixel }

// At this width, a pixel is a millimeter.
const width = 220

fn painted(piece: Piece) -> Picture { paint(piece.finish, piece.recipe.pattern(), width) }

test "a bowl is glazed inside and out, and stands on a bare foot" {
  bowl = painted(cobalt(:glossy, 40))
  expect pixel(bowl, 90, 50).is_cobalt() and pixel(bowl, 110, 110).is_cobalt()
  expect not pixel(bowl, 110, 153).is_cobalt() and pixel(bowl, 110, 153).opacity == 255
}

test "a bowl has no holes, and neither it nor its shadow is cut off by the frame" {
  bowl = painted(cobalt(:runny, 140))
  for x in 15..205 {
    column = List.filled_by(bowl.height, y => pixel(bowl, x, y).opacity)
    first = column.find(255) else panic("the bowl crosses this column")
    expect column[first..first + column.count(it => it == 255)].all(it => it == 255)
    expect column[0] == 0 and column[bowl.height - 1] < 8
  }
}
