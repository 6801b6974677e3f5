// A picture that's worked out a pixel at a time, ready to put on a canvas.
import ./color { Color }

// There are four bytes for each pixel: red, green, blue and opacity.
pub data Picture { width: Int, height: Int, bytes: List<u8> }

pub fn Picture.new(width: Int, height: Int) -> Picture {
  Picture { width, height, bytes: List.filled(width * height * 4, u8(0)) }
}

pub fn Picture.set(edit self, x: Int, y: Int, paint: Color, opacity: F64 = 1.0) {
  at = (y * @width + x) * 4
  @bytes[at] = byte(paint.red)
  @bytes[at + 1] = byte(paint.green)
  @bytes[at + 2] = byte(paint.blue)
  @bytes[at + 3] = byte(opacity * 255.0)
}

fn byte(level: F64) -> u8 { u8(level.to_int_clamped(0, 255)) }
