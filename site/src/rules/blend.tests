expect all().size == 5151
expect even.neighbors(3).size == 37
expect Blend { a: 100, b: 0, c: 0 }.neighbors(1).size == 3
expect Blend { a: 50, b: 30, c: 20 }.distance(Blend { a: 46, b: 27, c: 27 }) == 7

test "the third bucket makes up the difference, until it's empty" {
  start = Blend { a: 40, b: 35, c: 25 }
  expect start.with_share(:a, 50, :b) == Blend { a: 50, b: 35, c: 15 }
  expect start.with_share(:b, 10, :c) == Blend { a: 65, b: 10, c: 25 }
  expect start.with_share(:c, 70, :a) == Blend { a: 30, b: 0, c: 70 }
}

test "two settings reach any blend from any other" (start: Blend, goal: Blend) {
  expect start.with_share(:c, goal.c, :b).with_share(:a, goal.a, :c) == goal
}

test "a saved blend has to be three whole percentages that total one hundred" {
  expect json.try_decode<Blend>(`{"a":50,"b":30,"c":20}`) is not none
  expect json.try_decode<Blend>(`{"a":50,"b":30,"c":21}`) is none
  expect json.try_decode<Blend>(`{"a":110,"b":-10,"c":0}`) is none
  expect json.try_decode<Blend>(`{"a":49.5,"b":30.5,"c":20}`) is none
}
