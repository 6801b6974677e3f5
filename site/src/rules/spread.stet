// Fills the rest of a load for the player.
import math { tau }
import ./blend { Blend }
import ./game { Game }
import ./point { Point }

// The ring draws in from one firing to the next, as a search would.
const ring_radii = [25.0, 14.0, 7.0, 3.5]

// Adds a tile of the middle blend, and then a ring of tiles around it, while there's room.
pub fn fill_load(edit game: Game, middle: Blend) {
  claim game.firings == old game.firings and game.heat == old game.heat
  claim game.pot == old game.pot and game.is_opened == old game.is_opened
  claim game.load.size >= old game.load.size and game.load[..old game.load.size] == old game.load

  radius = ring_radii.get(game.firings.size) else return

  // In a corner the ring is squeezed onto too few blends, and the nearest ones make up the number.
  for blend in [middle] + ring(point.of(middle), radius) + middle.neighbors(2) {
    _ = game.add_tile(blend)
  }
}

fn ring(middle: Point, radius: F64) -> List<Blend> {
  List.filled_by(5, i => {
    angle = F64(i) * tau / 5.0
    Point { x: middle.x + radius * angle.sin(), y: middle.y - radius * angle.cos() }.nearest_blend()
  })
}
