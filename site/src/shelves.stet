// The fired tiles, a shelf to a firing, and the one that's in hand.
import ./choice
import ./desk
import ./potter
import ./rules/game { Piece, tiles_per_firing }
import ./rules/recipe { Recipe }

pub live by_firing = potter.tiles.chunks(tiles_per_firing).list()

// The recipe of the tile that the player has picked up to look at.
var picked: Recipe? = none

// Until another is picked up, the tile in hand is the best of the latest firing, or the best of
// them all when the firings are over.
pub live tile_in_hand: Piece? =
  potter.tiles.last_where(tile => @picked == tile.recipe) else best_tile()

fn best_tile() -> Piece? {
  if desk.stage != :testing { return potter.tiles.max_by(tile => choice.likeness_of(tile)) }
  latest = try @by_firing.last()
  latest.max_by(tile => choice.likeness_of(tile))
}

task empty_hand {
  restart on desk.current

  put_down()
}

pub fn pick_up(tile: Recipe) { @picked = tile }

pub fn put_down() { @picked = none }
