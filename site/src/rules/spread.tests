import ./recipe { Heat }

test "a load is filled around any blend, in every firing" {
  set_time_limit(120s)
  for middle in blend.all() {
    var game = Game()
    for heat in Heat.all[..4] {
      game.set_heat(heat)
      fill_load(edit game, middle)
      expect game.load[0] == middle and game.fire()
    }

    fill_load(edit game, middle)
    expect game.load.is_empty()
  }
}

test "tiles that are already loaded stay" {
  var game = Game()
  corner = Blend { a: 0, b: 0, c: 100 }
  expect game.add_tile(corner)
  fill_load(edit game, blend.even)
  expect game.load.size == 6
  expect game.load[..2] == [corner, blend.even] and game.load[2].a == 63
}

test "four loads around any blend, at one heat, are 24 different tiles" {
  set_time_limit(120s)
  for middle in blend.all() {
    var game = Game()
    for _ in 0..4 {
      fill_load(edit game, middle)
      expect game.fire()
    }

    expect Set.of(game.firings.flat_map(firing => firing.blends)).size == 24
  }
}

// Every blend, with the nearest on the chart first.
fn all_from(middle: Blend) -> List<Blend> {
  blend.all().sorted_by(mix => {
    ((point.of(mix).distance(point.of(middle)) * 1000.0).round().to_int_clamped(), mix.a, mix.b)
  })
}

// Fires the nearest blends by hand, a load at each heat, which leaves the fill the least to use.
// Then it checks a fill at the middle heat against the rule as README.md tells it.
fn check_fill(middle: Blend, heats: [Heat], by_hand: [Blend]) {
  nearest = all_from(middle)
  var game = Game(), fired = List<Blend>()
  for i, heat in heats {
    for mix in nearest[i * 6..i * 6 + 6] {
      expect game.add_tile(mix)
      if heat == :middle { fired.push(mix) }
    }

    game.set_heat(heat)
    expect game.fire()
  }

  game.set_heat(:middle)
  for mix in by_hand { _ = game.add_tile(mix) }
  var expected = copy game.load
  for mix in [middle] + ring(point.of(middle), ring_radii[heats.size]) + nearest {
    if expected.size < 6 and not expected.has(mix) and not fired.has(mix) { expected.push(mix) }
  }

  fill_load(edit game, middle)
  expect game.load == expected and game.load.size == 6
}

test "the nearest blends that weren't fired at this heat make up the six" (
  middle: Blend,
  are_at_this_heat: List<Bool>,
  by_hand: List<Blend>,
) {
  heats = are_at_this_heat.map(it => if it { Heat.middle } else { Heat.high })
  check_fill(middle, heats[..min(heats.size, 3)], by_hand[..min(by_hand.size, 4)])
}

test "a load is filled in a corner where the 18 nearest blends have been fired" {
  for (a, b) in [(100, 0), (0, 100), (0, 0), (99, 1), (98, 1), (50, 50)] {
    middle = Blend { a: blend.Share(a), b: blend.Share(b), c: blend.Share(100 - a - b) }
    check_fill(middle, [Heat.middle, Heat.middle, Heat.middle], [])
  }
}
