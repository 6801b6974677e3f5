// What a press or a key on the chart means.
import ../rules/blend { Blend, Bucket }
import ../rules/game { Piece }
import ../rules/point { Point }
import ../rules/recipe { Recipe }
import ./layout
import ./scene { Scene }

// What was under the pointer when it went down.
pub type Grip = slate | raw_tile(Blend) | fired_tile(Recipe)

pub data Gesture { pointer: Int, start: Point, grip: Grip, has_moved: Bool = false }

// A hand wobbles, so a press that strays less than this many percentage points is still a tap.
const wobble = 1.0

// A finger is given more room than a mouse to pick up a tile.
pub fn grip_at(place: Point, shown: Scene, is_finger: Bool) -> Grip {
  // A tile that's picked up is drawn, and no tile of its blend is drawn over it.
  spec drawn = shown.stacked()
  claim if result is :fired_tile(picked) {
    any i in 0..drawn.size {
      drawn[i].recipe == picked
        and every later in i + 1..drawn.size { drawn[later].recipe.blend != picked.blend }
    }
  }

  if layout.closest(shown.load, place, if is_finger { 4.5 } else { 2.6 }) is some(mix) {
    return :raw_tile(mix)
  }

  // The chosen heat's tiles are drawn on top, so they come first.
  at_heat = shown.tiles.filter(tile => tile.recipe.heat == shown.heat)
  mix = blend_at(place, at_heat) else blend_at(place, shown.tiles) else return :slate
  top = shown.stacked().last_where(tile => tile.recipe.blend == mix) else panic("it's been fired")
  :fired_tile(top.recipe)
}

fn blend_at(place: Point, tiles: [Piece]) -> Blend? {
  layout.closest(tiles.map(tile => tile.recipe.blend), place, 2.1)
}

// Follows the pointer, and returns the blend that it's on. A tap on a tile is on exactly that tile.
pub fn Gesture.follow(edit self, place: Point) -> Blend {
  if place.distance(@start) > wobble { @has_moved = true }
  match @grip {
    :raw_tile(mix) if not @has_moved => mix
    :fired_tile(tile) if not @has_moved => tile.blend
    else => place.nearest_blend()
  }
}

// Where an arrow key takes the mix, or none for any other key.
pub fn after_key(mix: Blend, key: Str) -> Blend? {
  match key {
    "ArrowUp" => with_a(mix, min(mix.a + 1, 100), mix.a)
    "ArrowDown" => with_a(mix, max(mix.a - 1, 0), mix.a - 1)
    "ArrowLeft" => mix.with_share(:b, min(mix.b + 1, 100), :a)
    "ArrowRight" => mix.with_share(:c, min(mix.c + 1, 100), :a)
    else => none
  }
}

// No blend is straight above another, so B and C take turns to make up the difference.
fn with_a(mix: Blend, share: blend.Share, lower_row: Int) -> Blend {
  mix.with_share(:a, share, if lower_row % 2 == 0 { Bucket.c } else { Bucket.b })
}
