// The slate that the chart is chalked on.
import browser
import ../rules/blend { Blend, Bucket, Share }
import ./layout

pub const chalk = "#f1e7d8"
pub const ember = "#f2a053"
pub const ink = "#17120f"

pub fn trace_triangle(pen: CanvasRenderingContext2D) {
  pen.begin_path()
  for bucket in Bucket.all {
    (x, y) = layout.position(layout.corner(bucket))
    pen.line_to(x, y)
  }

  pen.close_path()
}

pub fn draw_slate(pen: CanvasRenderingContext2D) {
  trace_triangle(pen)
  pen.fill_style = "#25282a"
  pen.fill()
}

// The frame is clipped to the outside of the triangle, so that it covers no blend.
pub fn draw_frame(pen: CanvasRenderingContext2D) {
  pen.save()
  trace_triangle(pen)
  pen.rect(0, 0, layout.width, layout.height)
  pen.clip(fill_rule: :evenodd)
  trace_triangle(pen)
  pen.line_join = :round
  pen.line_width = 20
  pen.stroke_style = "#5a4230"
  pen.stroke()
  pen.line_width = 8
  pen.stroke_style = "#1d1f20"
  pen.stroke()
  pen.restore()
}

// There's a line for every tenth of each bucket.
pub fn draw_grid(pen: CanvasRenderingContext2D) {
  pen.line_width = 1
  pen.stroke_style = "rgb(241 231 216 / 0.12)"
  for tenth in 0..10 {
    for bucket in Bucket.all { draw_share_line(pen, bucket, tenth * 10) }
  }
}

pub fn draw_scales(pen: CanvasRenderingContext2D) {
  pen.font = "13px system-ui, sans-serif"
  pen.fill_style = "#b5a594"
  for share in 20..100 by 20 {
    draw_tick(pen, "A {share}", Blend { a: share, b: 0, c: 100 - share }, 34.0, 0.0)
    draw_tick(pen, "B {share}", Blend { a: 100 - share, b: share, c: 0 }, -26.0, -16.0)
    draw_tick(pen, "C {share}", Blend { a: 0, b: 100 - share, c: share }, -10.0, 24.0)
  }
}

fn draw_tick(pen: CanvasRenderingContext2D, label: Str, at: Blend, right: F64, down: F64) {
  (x, y) = layout.position(at)
  pen.fill_text(label, x + right, y + down)
}

// Strokes the line of all the blends that have this share of one bucket.
pub fn draw_share_line(pen: CanvasRenderingContext2D, bucket: Bucket, share: Share) {
  pen.begin_path()
  for other in Bucket.all {
    if other == bucket { continue }
    (x, y) = layout.position(layout.corner(other).with_share(bucket, share, other))
    pen.line_to(x, y)
  }

  pen.stroke()
}
