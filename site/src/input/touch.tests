// A test's finger can't make every order of events that a phone does, so these try the states.

// A finger lands on a slider at 20, and then the browser tells this much more of it.
fn after_landing(signs: [Sign]) -> Slide {
  var state = Slide.holding(20)
  for sign in signs { state = state.after(sign) }
  state
}

expect Slide.believing.after(:may_scroll) == :doubting

test "a finger that stirs may still be tapping, until it's plainly dragging" {
  expect after_landing([:is_not_scrolling]) == :stirring(20)
  expect after_landing([:is_not_scrolling, :is_no_tap]) == :believing
}

test "a finger that scrolls is doubted until it has gone, even if it stirred first" {
  expect after_landing([:may_scroll, :is_no_tap]) == :doubting
  expect after_landing([:is_not_scrolling, :may_scroll, :is_no_tap, :is_no_tap]) == :doubting
}

test "a finger that has gone leaves nothing behind" (signs: List<Sign>) {
  expect after_landing(signs + [Sign.has_gone]) == :believing
}
