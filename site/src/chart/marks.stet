// What's marked on the chart. Each mark is drawn around the pen's origin.
import browser
import math { tau }
import ../paint/color
import ../rules/blend { Blend }
import ../rules/finish { Finish, Surface }
import ./layout
import ./slate { chalk, ink }

pub const chip_radius = 10.0

// A tile that was fired at another heat than the chosen one is drawn this much smaller.
pub const small_chip_radius = 6.0

// Draws a mark with the pen's origin at a blend.
pub fn at(pen: CanvasRenderingContext2D, mix: Blend, draw_mark: fn()) {
  (x, y) = layout.position(mix)
  pen.save()
  pen.translate(x, y)
  draw_mark()
  pen.restore()
}

// A haze of a tile's color, so that the slate turns into a map as the tiles come in.
pub fn draw_wash(pen: CanvasRenderingContext2D, look: Finish) {
  paint = color.of_finish(look)
  strength = if look.surface == :chalky { 0.3 } else { 0.75 }
  haze = pen.create_radial_gradient(0, 0, 0, 0, 0, 84)
  for step in 0..=6 {
    part = F64(step) / 6.0
    haze.add_color_stop(part, paint.css(opacity: strength * color.ease(1.0, 0.0, part)))
  }

  pen.fill_style = haze
  pen.fill_rect(-84, -84, 168, 168)
}

// A fired tile, with a sign for its surface.
pub fn draw_chip(pen: CanvasRenderingContext2D, look: Finish, radius: F64) {
  paint = color.of_finish(look)
  trace_circle(pen, 0.0, 0.0, radius)
  pen.fill_style = paint.css()
  pen.fill()
  pen.line_width = 1.5
  pen.stroke_style = ink
  pen.stroke()
  is_pale = paint.red + paint.green * 2.0 + paint.blue > 640.0
  pen.save()
  pen.scale(radius / chip_radius, radius / chip_radius)
  draw_sign(pen, look.surface, if is_pale { ink } else { chalk })
  pen.restore()
}

// A fired tile on the hidden map, which already shows its finish. It's small, and the color of
// clay, so that it can't be taken for part of the twins' outline.
pub fn draw_dot(pen: CanvasRenderingContext2D) {
  trace_circle(pen, 0.0, 0.0, 2.2)
  pen.fill_style = "#c98f5e"
  pen.fill()
  pen.line_width = 1
  pen.stroke_style = ink
  pen.stroke()
}

pub fn draw_sign(pen: CanvasRenderingContext2D, surface: Surface, paint: Str) {
  pen.fill_style = paint
  pen.stroke_style = paint
  pen.line_width = 1.8
  pen.line_cap = :round
  match surface {
    :chalky => for (x, y) in [(0.0, -4.0), (-3.6, 2.4), (3.6, 2.4)] {
      trace_circle(pen, x, y, 1.3)
      pen.fill()
    }
    :glossy => {
      pen.begin_path()
      pen.arc(0, 0, 5.8, tau * 0.48, tau * 0.78)
      pen.stroke()
    }
    :runny => for (x, end) in [(-4.0, 1.0), (0.0, 6.0), (4.0, 3.0)] {
      draw_line(pen, x, -4.5, x, end)
    }
    :crystalline => for (x, y) in [(0.0, 6.0), (5.2, 3.0), (5.2, -3.0)] {
      draw_line(pen, -x, -y, x, y)
    }
  }
}

// A tile that's waiting to be fired, with its number in the load.
pub fn draw_raw_tile(pen: CanvasRenderingContext2D, slot: Int) {
  pen.begin_path()
  pen.round_rect(-9, -11, 18, 22, 4)
  pen.fill_style = "#e9e2d6"
  pen.fill()
  pen.line_width = 1.5
  pen.stroke_style = ink
  pen.stroke()
  pen.font = "bold 14px system-ui, sans-serif"
  pen.fill_style = ink
  pen.fill_text("{slot}", 0, 1)
}

pub fn draw_ring(pen: CanvasRenderingContext2D, radius: F64, paint: Str) {
  trace_circle(pen, 0.0, 0.0, radius)
  stroke_boldly(pen, paint)
}

// White shows on a dark glaze and its edge on a pale one, and the star fits inside it.
pub fn draw_pot_ring(pen: CanvasRenderingContext2D) {
  trace_circle(pen, 0.0, 0.0, 15.0)
  stroke_boldly(pen, "#ffffff", weight: 1.7)
}

pub fn draw_star(pen: CanvasRenderingContext2D) {
  pen.begin_path()
  for i in 0..10 {
    (angle, radius) = (F64(i) * tau / 10.0, if i % 2 == 0 { 9.0 } else { 4.0 })
    pen.line_to(radius * angle.sin(), -radius * angle.cos())
  }

  pen.close_path()
  pen.line_width = 3
  pen.stroke_style = ink
  pen.stroke()
  pen.fill_style = "#ffd98a"
  pen.fill()
}

// The dark edge lets a line show on any glaze.
pub fn stroke_boldly(pen: CanvasRenderingContext2D, paint: Str, weight: F64 = 1.0) {
  pen.line_width = 4.5 * weight
  pen.stroke_style = ink
  pen.stroke()
  pen.line_width = 2.2 * weight
  pen.stroke_style = paint
  pen.stroke()
}

fn trace_circle(pen: CanvasRenderingContext2D, x: F64, y: F64, radius: F64) {
  pen.begin_path()
  pen.arc(x, y, radius, 0, tau)
}

fn draw_line(pen: CanvasRenderingContext2D, from_x: F64, from_y: F64, to_x: F64, to_y: F64) {
  pen.begin_path()
  pen.move_to(from_x, from_y)
  pen.line_to(to_x, to_y)
  pen.stroke()
}
