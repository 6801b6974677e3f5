// The three buckets, which stand at the triangle's corners.
import browser
import math { pi, tau }
import ../paint/color { Color }
import ../rules/blend { Bucket }
import ./slate

// Each has the color of its sides, of its hoops and of the wet glaze in it.
data Pail { x: F64, y: F64, side: Color, hoop: Color, slop: Color }

fn pail(x: F64, y: F64, side: Int, hoop: Int, slop: Int) -> Pail {
  Pail { x, y, side: color.hex(side), hoop: color.hex(hoop), slop: color.hex(slop) }
}

table pail_for(bucket: Bucket) -> Pail {
  :a => pail(300.0, 28.0, 0xaab4ba, 0x6c767c, 0xd9c9bd)
  :b => pail(31.0, 496.0, 0xc49a62, 0x54463c, 0xb9bdb4)
  :c => pail(569.0, 496.0, 0xe8dfca, 0x4a6484, 0xb98f7c)
}

pub fn draw_buckets(pen: CanvasRenderingContext2D) {
  for bucket in Bucket.all {
    look = pail_for(bucket)
    pen.save()
    pen.translate(look.x, look.y)
    draw_handle(pen)
    draw_side(pen, look)
    draw_mouth(pen, look)
    pen.font = "bold 22px Georgia, serif"
    pen.fill_style = slate.ink
    pen.fill_text(bucket.letter, 0, 27)
    pen.restore()
  }
}

fn draw_handle(pen: CanvasRenderingContext2D) {
  pen.begin_path()
  pen.ellipse(0, 2, 26, 25, 0, pi, tau)
  pen.line_width = 1.5
  pen.stroke_style = "#8f867c"
  pen.stroke()
}

fn draw_side(pen: CanvasRenderingContext2D, look: Pail) {
  light = pen.create_linear_gradient(-26, 0, 26, 0)
  light.add_color_stop(0, look.side.times(0.75).css())
  light.add_color_stop(0.3, look.side.css())
  light.add_color_stop(1, look.side.times(0.5).css())
  pen.begin_path()
  pen.move_to(26, 0)
  pen.ellipse(0, 40, 20, 6, 0, 0, pi)
  pen.line_to(-26, 0)
  pen.fill_style = light
  pen.fill()

  pen.line_width = 2
  pen.stroke_style = look.hoop.css()
  for (down, radius) in [(7.0, 25.0), (36.0, 20.6)] {
    pen.begin_path()
    pen.ellipse(0, down, radius, radius * 0.29, 0, 0, pi)
    pen.stroke()
  }
}

fn draw_mouth(pen: CanvasRenderingContext2D, look: Pail) {
  pen.begin_path()
  pen.ellipse(0, 0, 26, 7.5, 0, 0, tau)
  pen.fill_style = look.side.times(0.4).css()
  pen.fill()
  pen.stroke_style = look.side.css()
  pen.stroke()
  pen.begin_path()
  pen.ellipse(0, 2, 22, 4.8, 0, 0, tau)
  pen.fill_style = look.slop.css()
  pen.fill()
}
