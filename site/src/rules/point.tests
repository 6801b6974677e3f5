test "the corners are the pure buckets" {
  expect Point { x: 0.0, y: -57.7 }.nearest_blend() == Blend { a: 100, b: 0, c: 0 }
  expect Point { x: -50.0, y: 28.9 }.nearest_blend() == Blend { a: 0, b: 100, c: 0 }
  expect Point { x: 50.0, y: 28.9 }.nearest_blend() == Blend { a: 0, b: 0, c: 100 }
}

test "every blend is found again at its own point" {
  for each_blend in blend.all() { expect of(each_blend).nearest_blend() == each_blend }
}

test "no blend is closer to a point than its nearest, on the chart or off it" (x: i8, y: i8) {
  point = Point { x: F64(x) * 0.71, y: F64(y) * 0.67 }
  found = point.distance(of(point.nearest_blend()))
  expect blend.all().all(other => found <= point.distance(of(other)) + 1e-9)
}

expect Point { x: 0.0, y: 28.0 }.is_on_chart()
expect not Point { x: 0.0, y: 30.0 }.is_on_chart()
expect Point { x: 0.0, y: 30.0 }.is_on_chart(slack: 2.0)
