// Draws the whole mixing chart.
import browser
import ../rules/blend { Blend, Bucket }
import ../rules/game { Piece }
import ./buckets
import ./layout
import ./marks
import ./slate

pub data Scene { tiles: List<Piece>, load: List<Blend>, mix: Blend, in_hand: Piece? }

pub fn draw(pen: CanvasRenderingContext2D, scene: Scene) {
  begin(pen, layout.width)
  slate.draw_slate(pen)
  draw_washes(pen, scene.tiles)
  slate.draw_grid(pen)
  slate.draw_frame(pen)
  slate.draw_scales(pen)
  buckets.draw_buckets(pen)
  draw_guides(pen, scene.mix)
  for tile in scene.tiles {
    at(pen, tile.recipe.blend, () => marks.draw_chip(pen, tile.finish))
  }

  if scene.in_hand is some(tile) { at(pen, tile.recipe.blend, () => draw_in_hand(pen, tile)) }
  for i, mix in scene.load { at(pen, mix, () => marks.draw_raw_tile(pen, i + 1)) }
  at(pen, scene.mix, () => marks.draw_ring(pen, 16.0, slate.ember))
}

// Wipes a canvas, and makes it `width` units across.
pub fn begin(pen: CanvasRenderingContext2D, width: F64) {
  pen.reset()
  scale = F64(pen.canvas.width) / width
  pen.scale(scale, scale)
  pen.text_align = :center
  pen.text_baseline = :middle
}

fn draw_washes(pen: CanvasRenderingContext2D, tiles: [Piece]) {
  pen.save()
  slate.trace_triangle(pen)
  pen.clip()
  for tile in tiles {
    at(pen, tile.recipe.blend, () => marks.draw_wash(pen, tile.finish))
  }

  pen.restore()
}

// It's drawn again on top, since another tile may have the same blend.
fn draw_in_hand(pen: CanvasRenderingContext2D, tile: Piece) {
  marks.draw_chip(pen, tile.finish)
  marks.draw_ring(pen, 11.5, slate.chalk)
}

// Three lines cross at the mix, and each runs out to its bucket's scale.
fn draw_guides(pen: CanvasRenderingContext2D, mix: Blend) {
  pen.line_width = 1
  pen.stroke_style = "rgb(242 160 83 / 0.55)"
  for bucket in Bucket.all { slate.draw_share_line(pen, bucket, mix.share(bucket)) }
}

// Draws a mark with the pen's origin at a blend.
pub fn at(pen: CanvasRenderingContext2D, mix: Blend, draw_mark: fn()) {
  (x, y) = layout.position(mix)
  pen.save()
  pen.translate(x, y)
  draw_mark()
  pen.restore()
}
