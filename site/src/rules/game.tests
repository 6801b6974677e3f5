import ./puzzle { Puzzle }

fn mix(a: blend.Share) -> Blend { Blend { a, b: 100 - a, c: 0 } }

fn load_six(edit game: Game) {
  for a in 0..6 { expect game.add_tile(mix(a * 10)) }
}

test "a game is four firings of six tiles, a pot, and the opening" {
  glaze = Puzzle.numbered(1).glaze
  recipe = Recipe { blend: mix(20), heat: :high }
  var game = Game()
  for heat in [Heat.low, Heat.high, Heat.middle, Heat.high] {
    expect game.stage() == :testing and not game.commit(recipe)
    load_six(edit game)
    game.set_heat(heat)
    expect game.fire()
  }

  expect game.stage() == :choosing and not game.add_tile(mix(1)) and not game.fire()
  expect game.commit(recipe) and game.finished_pot(glaze) is none
  expect game.stage() == :sealed and not game.commit(Recipe { ..recipe, heat: :low })
  game.open_kiln()
  expect game.stage() == :opened

  tiles = game.tiles(glaze)
  expect tiles.size == 24 and tiles[8] == tiles[20] and tiles[8].finish != tiles[2].finish
  expect game.finished_pot(glaze) == tiles[8]
}

test "a load takes six different tiles, and isn't fired with fewer" {
  var game = Game()
  load_six(edit game)
  expect not game.add_tile(mix(99))
  game.remove_tile(mix(20))
  expect not game.fire() and not game.add_tile(mix(30))
  expect not game.move_tile(mix(10), mix(30)) and not game.move_tile(mix(20), mix(21))
  expect game.move_tile(mix(10), mix(11))
  expect game.load == [mix(0), mix(11), mix(30), mix(40), mix(50)]
}

test "a saved game reads back, unless it breaks the rules" {
  var game = Game()
  load_six(edit game)
  expect game.fire() and game.add_tile(mix(7))
  expect json.try_decode<Game>(json.encode(game)) == game
  expect json.try_decode<Game>(`{"is_opened":true}`) is none
  expect json.try_decode<Game>(`{"pot":{"blend":{"a":100,"b":0,"c":0},"heat":"low"}}`) is none
  expect json.try_decode<Game>(`{"firings":[{"heat":"low","blends":[]}]}`) is none
}

fn saved_blends(shares: [blend.Share]) -> Text { json.encode(shares.map(a => mix(a))) }

test "a saved load or firing can't have the same blend twice" {
  for (last, is_read) in [(5, true), (4, false), (0, false)] {
    blends = saved_blends([0, 1, 2, 3, 4, last])
    load = json.try_decode<Game>("\{\"load\":{blends}}")
    fired = json.try_decode<Game>("\{\"firings\":[\{\"heat\":\"low\",\"blends\":{blends}}]}")
    expect (load is not none) == is_read and (fired is not none) == is_read
  }
}
