// Draws the whole mixing chart.
import browser
import ../paint/canvas
import ../rules/blend { Blend, Bucket }
import ../rules/game { Piece }
import ../rules/recipe { Heat }
import ./buckets
import ./layout
import ./marks { at }
import ./slate

pub data Scene { tiles: List<Piece>, heat: Heat, load: List<Blend>, mix: Blend, in_hand: Piece? }

// The fired tiles in the order that they're drawn. The chosen heat's are on top of the rest, and
// the tile in hand is on top of those of its size.
pub fn Scene.stacked(self) -> List<Piece> {
  @tiles.sorted_by(it => (it.recipe.heat == @heat, @in_hand == it))
}

pub fn draw(pen: CanvasRenderingContext2D, scene: Scene) {
  canvas.begin(pen, layout.width)
  slate.draw_slate(pen)
  draw_washes(pen, scene.tiles)
  slate.draw_grid(pen)
  slate.draw_frame(pen)
  slate.draw_scales(pen)
  buckets.draw_buckets(pen)
  draw_guides(pen, scene.mix)
  draw_tiles(pen, scene)
  for i, mix in scene.load { at(pen, mix, () => marks.draw_raw_tile(pen, i + 1)) }
  at(pen, scene.mix, () => marks.draw_ring(pen, 16.0, slate.ember))
}

fn draw_washes(pen: CanvasRenderingContext2D, tiles: [Piece]) {
  pen.save()
  slate.trace_triangle(pen)
  pen.clip()
  for tile in tiles {
    at(pen, tile.recipe.blend, () => marks.draw_wash(pen, tile.finish))
  }

  pen.restore()
}

// The ring of the tile in hand goes round the largest mark of its blend, so that it hides none.
fn draw_tiles(pen: CanvasRenderingContext2D, scene: Scene) {
  for tile in scene.stacked() {
    radius = radius_for(tile.recipe.heat == scene.heat)
    at(pen, tile.recipe.blend, () => marks.draw_chip(pen, tile.finish, radius))
  }

  mix = scene.in_hand?.recipe.blend else return
  is_large = scene.tiles.any(tile => tile.recipe.blend == mix and tile.recipe.heat == scene.heat)
  at(pen, mix, () => marks.draw_ring(pen, radius_for(is_large) + 1.5, slate.chalk))
}

fn radius_for(is_at_chosen_heat: Bool) -> F64 {
  if is_at_chosen_heat { marks.chip_radius } else { marks.small_chip_radius }
}

// Three lines cross at the mix, and each runs out to its bucket's scale.
fn draw_guides(pen: CanvasRenderingContext2D, mix: Blend) {
  pen.line_width = 1
  pen.stroke_style = "rgb(242 160 83 / 0.55)"
  for bucket in Bucket.all { slate.draw_share_line(pen, bucket, mix.share(bucket)) }
}
