// Repeatable randomness for textures. Every result is from 0 to 1.

// A number for one cell of a grid, which has nothing to do with its neighbors'.
pub fn scatter(column: Int, row: Int, seed: Int) -> F64 {
  var bits = (u32.wrap(column) *% 0x27d4eb2d)
    +% (u32.wrap(row) *% 0x165667b1)
    +% (u32.wrap(seed) *% 0x9e3779b1)
  bits = (bits ^ (bits >> 15)) *% 0x85ebca6b
  bits = (bits ^ (bits >> 13)) *% 0xc2b2ae35
  F64(bits >> 8) / 16_777_216.0
}

// Smooth hills and hollows, about one unit apart.
pub fn clouds(x: F64, y: F64, seed: Int) -> F64 {
  (column, row) = (cell(x), cell(y))
  (right, down) = (smooth(x - F64(column)), smooth(y - F64(row)))
  top = scatter(column, row, seed) * (1.0 - right) + scatter(column + 1, row, seed) * right
  bottom =
    scatter(column, row + 1, seed) * (1.0 - right) + scatter(column + 1, row + 1, seed) * right
  top + (bottom - top) * down
}

// The limits are far outside any picture. They keep the arithmetic on small numbers, which is fast.
pub fn cell(position: F64) -> Int { position.floor().to_int_clamped(-100_000, 100_000) }

fn smooth(part: F64) -> F64 { part * part * (3.0 - 2.0 * part) }
