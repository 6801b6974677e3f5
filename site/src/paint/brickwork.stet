// The front of the big kiln. Its doorway is bricked up for a firing, and is taken down to open it.
import browser
import math { pi, tau }
import ./color { Color, ease }
import ./noise { scatter }

pub const width = 600.0
pub const height = 480.0

// The doorway and the kiln's outline are arches round the same middle.
const middle_x = 300.0
const middle_y = 250.0
const door_radius = 200.0
const outer_radius = 246.0
const floor = 436.0

const brick_width = 58.0
const brick_height = 26.0
const door_rows = 15

// `glow` is how hot the kiln is, and `opened` is how much of the door is down, each from 0 to 1.
pub fn draw(pen: CanvasRenderingContext2D, glow: F64, opened: F64) {
  pen.save()
  trace_arch(pen, door_radius + 2.0)
  pen.clip()
  draw_door(pen, glow, opened)
  pen.restore()
  draw_arch(pen)
  draw_hearth(pen)
  draw_firelight(pen, glow)
}

fn trace_arch(pen: CanvasRenderingContext2D, radius: F64) {
  pen.begin_path()
  pen.move_to(middle_x - radius, floor)
  pen.arc(middle_x, middle_y, radius, pi, tau)
  pen.line_to(middle_x + radius, floor)
}

// The bricks come out from the top row down, and the fire shows in the cracks between them.
fn draw_door(pen: CanvasRenderingContext2D, glow: F64, opened: F64) {
  for row in 0..door_rows {
    for column in 0..8 {
      luck = scatter(column, row, 1)
      turn = (F64(door_rows - 1 - row) + luck * 2.5) / F64(door_rows + 2) * 0.88
      gone = ease(turn, turn + 0.12, opened)
      x = middle_x + (F64(column - 4) + F64(row % 2) / 2.0) * brick_width
      y = floor - F64(row + 1) * brick_height - gone * 22.0
      pen.global_alpha = 1.0 - gone
      pen.fill_style =
        color.hex(0x1a100a).toward(color.hex(0xffb43c), glow * (0.4 + luck * 0.6)).css()
      pen.fill_rect(x - 0.5, y - 0.5, brick_width + 1.0, brick_height + 1.0)
      draw_brick(pen, x, y, brick_width, brick_height, color.hex(0xa88e6c).times(0.6 + luck * 0.25))
    }
  }

  pen.global_alpha = 1.0
}

fn draw_arch(pen: CanvasRenderingContext2D) {
  thickness = outer_radius - door_radius
  trace_arch(pen, door_radius + thickness / 2.0)
  pen.line_width = thickness
  pen.stroke_style = "#21140d"
  pen.stroke()

  for i in 0..23 {
    pen.save()
    pen.translate(middle_x, middle_y)
    pen.rotate(pi + (F64(i) + 0.5) * pi / 23.0)
    draw_brick(pen, door_radius, -14.5, thickness, 29.0, red_brick(i, 0))
    pen.restore()
  }

  course = (floor - middle_y) / 6.0
  for row in 0..6 {
    for side, x in [middle_x - outer_radius, middle_x + door_radius] {
      draw_brick(pen, x, middle_y + F64(row) * course, thickness, course, red_brick(row, side + 1))
    }
  }
}

fn draw_hearth(pen: CanvasRenderingContext2D) {
  for i in 0..7 {
    draw_brick(
      pen,
      20.0 + F64(i) * 80.0,
      floor,
      80.0,
      34.0,
      color.hex(0x6a5c50).times(0.7 + scatter(i, 0, 2) * 0.2),
    )
  }
}

fn draw_firelight(pen: CanvasRenderingContext2D, glow: F64) {
  light = pen.create_radial_gradient(middle_x, 270, 0, middle_x, 270, 210)
  light.add_color_stop(0, "rgb(255 130 30 / {glow * 0.6})")
  light.add_color_stop(1, "rgb(255 90 10 / 0)")
  pen.fill_style = light
  pen.fill_rect(0, 0, width, height)
}

fn red_brick(column: Int, row: Int) -> Color {
  color.hex(0x5e3020).toward(color.hex(0x8e5232), scatter(column, row, 3))
}

fn draw_brick(pen: CanvasRenderingContext2D, x: F64, y: F64, across: F64, down: F64, paint: Color) {
  shading = pen.create_linear_gradient(x, y, x, y + down)
  shading.add_color_stop(0, paint.times(1.15).css())
  shading.add_color_stop(1, paint.times(0.8).css())
  pen.fill_style = shading
  pen.begin_path()
  pen.round_rect(x + 1.2, y + 1.2, across - 2.4, down - 2.4, 3)
  pen.fill()
}
