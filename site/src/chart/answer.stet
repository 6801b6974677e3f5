// What's drawn over the terrain, once the kiln is open.
import browser
import ../rules/blend { Blend }
import ../rules/game { Piece }
import ../rules/point { Point }
import ./buckets
import ./layout
import ./marks
import ./scene { at }
import ./slate

pub data Answer { twins: List<Blend>, tiles: List<Piece>, secret: Blend, pot: Blend }

pub fn draw(pen: CanvasRenderingContext2D, answer: Answer) {
  scene.begin(pen, layout.width)
  slate.draw_frame(pen)
  slate.draw_scales(pen)
  buckets.draw_buckets(pen)
  for tile in answer.tiles {
    at(pen, tile.recipe.blend, () => marks.draw_chip(pen, tile.finish))
  }

  trace_border(pen, answer.twins)
  pen.line_cap = :round
  marks.stroke_boldly(pen, slate.chalk)
  at(pen, answer.pot, () => marks.draw_ring(pen, 9.0, slate.ember))
  at(pen, answer.secret, () => marks.draw_star(pen))
}

// Each blend is a small hexagon, and the border is the sides that have no twin beyond them.
fn trace_border(pen: CanvasRenderingContext2D, twins: [Blend]) {
  region = Set.of(twins)
  pen.begin_path()
  for inside in twins {
    for outside in inside.neighbors(1) {
      if not region.has(outside) { trace_side(pen, point.of(inside), point.of(outside)) }
    }
  }
}

fn trace_side(pen: CanvasRenderingContext2D, inside: Point, outside: Point) {
  (x, y) =
    layout.to_canvas(Point { x: (inside.x + outside.x) / 2.0, y: (inside.y + outside.y) / 2.0 })
  half_side = layout.zoom / point.rise / 4.0
  (right, down) = ((outside.y - inside.y) * half_side, (inside.x - outside.x) * half_side)
  pen.move_to(x - right, y - down)
  pen.line_to(x + right, y + down)
}
