// Plays whole games, to check that the bowls can be found but aren't given away.
import random
import ./blend
import ./finish { Finish }
import ./game { Game, Piece }
import ./notes { Feature }
import ./puzzle { Puzzle }
import ./puzzle_set { PuzzleSet }
import ./recipe { Heat, Recipe }
import ./spread

// How far off a tile looks, going only by the gauges for color and depth.
fn visible_gap(tile: Piece, bowl: Finish) -> Int {
  [Feature.color, Feature.depth].sum(feature => {
    offset = notes.note_on(feature, tile.finish, bowl).offset else 30
    offset * offset
  })
}

// The tile that looks closest, at the heat that its melt gauge asks for.
fn best_guess(tiles: [Piece], bowl: Finish) -> Recipe {
  best = tiles.min_by(tile => visible_gap(tile, bowl))
    else return Recipe { blend: blend.even, heat: :high }
  offset = notes.note_on(:melt, best.finish, bowl).offset else panic("melt always shows")
  wanted = best.recipe.heat.celsius - offset * 2
  heat = Heat.all.min_by(it => (it.celsius - wanted).abs()) else panic("there are five heats")
  Recipe { ..best.recipe, heat }
}

// This player never reads the map. It only fires a ring around its best guess, four times over.
fn is_found_by_rings(mystery: Puzzle) -> Bool {
  var played = Game()
  for _ in 0..game.firing_count {
    guess = best_guess(played.tiles(mystery.glaze), mystery.bowl())
    played.set_heat(guess.heat)
    spread.fill_load(edit played, guess.blend)
    expect played.fire()
  }

  pot = mystery.glaze.fire(best_guess(played.tiles(mystery.glaze), mystery.bowl()))
  pot.is_twin_of(mystery.bowl())
}

fn bowls_where(is_found: fn(Puzzle) -> Bool) -> Int {
  List.filled_by(500, i => Puzzle.numbered(i + 1)).count(mystery => is_found(mystery))
}

test "a player who follows the gauges makes a twin of four bowls in five" {
  expect bowls_where(is_found_by_rings) >= 400
}

test "a blind guess makes a twin of under one bowl in fifty" {
  var rng = random.new(1)
  blends = blend.all()
  found = bowls_where(mystery => {
    guess = Recipe { blend: blends[rng.below(blends.size)], heat: Heat.all[rng.below(5)] }
    mystery.glaze.fire(guess).is_twin_of(mystery.bowl())
  })

  expect found < 10
}

// The same player fires one wide ring, and then one around its best guess for each bowl. It's given
// her heat, which a real player has to find.
fn is_set_found_by_rings(mystery: PuzzleSet) -> Bool {
  (glaze, heat) = (mystery.bowls[0].glaze, mystery.bowls[0].secret.heat)
  var played = Game()
  played.set_heat(heat)
  for target in [mystery.bowls[0]][..] + mystery.bowls {
    spread.fill_load(edit played, best_guess(played.tiles(glaze), target.bowl()).blend)
    expect played.fire()
  }

  mystery.bowls.all(target => {
    guess = best_guess(played.tiles(glaze), target.bowl())
    glaze.fire(Recipe { ..guess, heat }).is_twin_of(target.bowl())
  })
}

test "ringing the best tile wins under one set in four, even at her heat" {
  set_time_limit(120s)
  won = List.filled_by(200, i => PuzzleSet.numbered(i + 1)).count(it => is_set_found_by_rings(it))
  expect 0 < won < 50
}
