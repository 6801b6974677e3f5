test "a load is filled around any blend, in every firing" {
  for middle in blend.all() {
    var game = Game()
    for _ in 0..4 {
      fill_load(edit game, middle)
      expect game.load[0] == middle and game.fire()
    }

    fill_load(edit game, middle)
    expect game.load.is_empty()
  }
}

test "tiles that are already loaded stay" {
  var game = Game()
  corner = Blend { a: 0, b: 0, c: 100 }
  expect game.add_tile(corner)
  fill_load(edit game, blend.even)
  expect game.load.size == 6
  expect game.load[..2] == [corner, blend.even] and game.load[2].a == 63
}
