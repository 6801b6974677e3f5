// Fills the rest of a load for the player.
import math { tau }
import ./blend { Blend, Bucket }
import ./game { Game }
import ./point { Point }

// The ring draws in from one firing to the next, as a search would.
const ring_radii = [25.0, 14.0, 7.0, 3.5]

// Even in a corner, 28 blends are within this many points. That's enough for a load, when 18 of
// them have been fired.
const spare_reach = 6

// Adds a tile of the middle blend, and then a ring of tiles around it, while there's room. The
// nearest blends stand in for any that would repeat a tile, or that a corner squeezes together.
pub fn fill_load(edit game: Game, middle: Blend) {
  claim game.firings == old game.firings and game.heat == old game.heat
  claim game.pot == old game.pot and game.is_opened == old game.is_opened
  claim game.load.size >= old game.load.size and game.load[..old game.load.size] == old game.load

  // It never spends a tile on a recipe that's been fired.
  claim every added in game.load[old game.load.size..] {
    every firing in game.firings { firing.heat != game.heat or not firing.blends.has(added) }
  }

  radius = ring_radii.get(game.firings.size) else return
  for blend in [middle] + ring(point.of(middle), radius) + nearest_first(middle) {
    if not game.would_repeat(blend) { _ = game.add_tile(blend) }
  }
}

// The sum of the squares grows with the distance on the chart, and its ties are exact. The sort is
// stable, so they go to the blend with the least A, and then the least B.
fn nearest_first(middle: Blend) -> List<Blend> {
  middle.neighbors(spare_reach).sorted_by(blend => {
    Bucket.all.sum(bucket => (blend.share(bucket) - middle.share(bucket)).pow(2))
  })
}

fn ring(middle: Point, radius: F64) -> List<Blend> {
  List.filled_by(5, i => {
    angle = F64(i) * tau / 5.0
    Point { x: middle.x + radius * angle.sin(), y: middle.y - radius * angle.cos() }.nearest_blend()
  })
}
