import ../rules/blend
import ../rules/finish { Finish, Melt, Surface }
import ../rules/game { Piece }
import ../rules/recipe { Recipe }
import ./picture { Picture }

pub fn cobalt(surface: Surface, melt: Melt) -> Piece {
  Piece {
    recipe: Recipe { blend: blend.even, heat: :middle },
    finish: Finish { surface, hue: 250, depth: 60, melt },
  }
}

pub data Pixel { red: Int, green: Int, blue: Int, opacity: Int }

pub fn pixel(painted: Picture, x: Int, y: Int) -> Pixel {
  bytes = painted.bytes[(y * painted.width + x) * 4..]
  Pixel { red: bytes[0], green: bytes[1], blue: bytes[2], opacity: bytes[3] }
}

// Clay is redder than it's blue.
pub fn Pixel.is_cobalt(self) -> Bool { @blue > @red }
