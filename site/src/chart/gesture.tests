fn after_keys(start: Blend, keys: [Str]) -> Blend {
  var mix = start
  for key in keys { mix = after_key(mix, key) else panic("it's an arrow") }
  mix
}

expect after_keys(blend.even, ["ArrowUp", "ArrowUp"]) == Blend { a: 36, b: 32, c: 32 }
expect after_keys(blend.even, ["ArrowLeft"]) == Blend { a: 34, b: 34, c: 32 }
expect after_key(blend.even, "Tab") is none

test "away from the edges, each arrow undoes its opposite" {
  for mix in blend.even.neighbors(30) {
    expect after_keys(mix, ["ArrowUp", "ArrowDown"]) == mix
    expect after_keys(mix, ["ArrowLeft", "ArrowRight"]) == mix
  }
}

test "an arrow never jumps, even at an edge" {
  for mix in blend.all() {
    for key in ["ArrowUp", "ArrowDown", "ArrowLeft", "ArrowRight"] {
      expect after_keys(mix, [key]).distance(mix) <= 1
    }
  }
}
