// Places on the triangular mixing chart.
import ./blend { Blend }

// The triangle's sides are 100 long and its middle is at (0, 0). Bucket A is at the top, B at the
// bottom left and C at the bottom right, and y grows downward, as it does on a screen.
pub data Point { x: F64, y: F64 }

// The triangle's height, as a fraction of its side.
pub const rise = 0.8660254037844386

pub fn of(blend: Blend) -> Point {
  Point { x: F64(blend.c - blend.b) / 2.0, y: (100.0 / 3.0 - F64(blend.a)) * rise }
}

pub fn Point.distance(self, other: Point) -> F64 {
  (across, down) = (@x - other.x, @y - other.y)
  (across * across + down * down).sqrt()
}

// The percentages of A, B and C here. Outside the triangle, at least one is negative.
fn Point.shares(self) -> (F64, F64, F64) {
  a = 100.0 / 3.0 - @y / rise
  (a, (100.0 - a) / 2.0 - @x, (100.0 - a) / 2.0 + @x)
}

// Whether this is inside the triangle, or has no share further below zero than `slack`.
pub fn Point.is_on_chart(self, slack: F64 = 0.0) -> Bool {
  (a, b, c) = @shares()
  min(a, min(b, c)) >= -slack
}

// The blend that's closest to this point, which may be outside the triangle.
pub fn Point.nearest_blend(self) -> Blend {
  (a, b, c) = @shares()

  // The shortest way back over an edge takes half of the negative share from each of the others.
  overshoot = min(0.0, min(a, min(b, c))) / 2.0
  rough_a = (a + overshoot).round().to_int_clamped(0, 100)
  rough_b = (b + overshoot).round().to_int_clamped(0, 100 - rough_a)
  rough = Blend { a: rough_a, b: rough_b, c: 100 - rough_a - rough_b }
  rough.neighbors(2).min_by(blend => @distance(of(blend))) else rough
}
