// What the player has done about one bowl: four firings of six tiles, and then a pot.
import json { Json }
import ./blend { Blend }
import ./finish { Finish }
import ./glaze { Glaze }
import ./recipe { Heat, Recipe }

pub const firing_count = 4
pub const tiles_per_firing = 6

pub data Firing { heat: Heat, blends: List<Blend> }
pub Firing is Json

pub type Stage = testing | choosing | sealed | opened

// Only the player's choices are kept, and never a finish, so nothing saved can disagree with the
// glaze. `load` is the tiles that are waiting for the next firing.
pub type Game {
  pub readonly firings: List<Firing> = [],
  pub readonly load: List<Blend> = [],
  pub readonly heat: Heat = :middle,
  pub readonly pot: Recipe? = none,
  pub readonly is_opened: Bool = false,
}
  claim @firings.size <= 4 and @load.size <= 6
  claim every firing in @firings { firing.blends.size == 6 }
  // allow(slow-guard): the claims above limit these lists to six blends.
  claim are_different(@load) and every firing in @firings { are_different(firing.blends) }
  claim if @firings.size == 4 { @load.is_empty() }
  claim if @pot is not none { @firings.size == 4 }
  claim if @is_opened { @pot is not none }

pub Game is Json

// A second tile of one blend would only repeat the first, so it isn't allowed in the same load.
spec fn are_different(blends: [Blend]) -> Bool {
  every later in 0..blends.size {
    every earlier in 0..later { blends[earlier] != blends[later] }
  }
}

// Whether nothing has been taken back: no firing, no pot and no opening.
pub spec fn Game.continues(self, earlier: Game) -> Bool {
  @firings.size >= earlier.firings.size
    and @firings[..earlier.firings.size] == earlier.firings
    and (earlier.pot is none or @pot == earlier.pot)
    and (@is_opened or not earlier.is_opened)
}

pub fn Game.new() -> Game { Game {} }

pub fn Game.stage(self) -> Stage {
  if @is_opened { return :opened }
  if @pot is not none { return :sealed }
  if @firings.size == firing_count { :choosing } else { :testing }
}

pub fn Game.has_room(self) -> Bool { @stage() == :testing and @load.size < tiles_per_firing }

// What would be fired now.
pub fn Game.next_firing(self) -> Firing { Firing { heat: @heat, blends: @load } }

// Whether a tile of this blend has been fired at the heat that's chosen now.
pub fn Game.would_repeat(self, blend: Blend) -> Bool {
  @firings.any(firing => firing.heat == @heat and firing.blends.has(blend))
}

// Each move returns false, and changes nothing, if it isn't allowed now.
pub fn Game.add_tile(edit self, blend: Blend) -> Bool {
  claim result == (old @firings.size < 4 and old @load.size < 6 and not old @load.has(blend))
  claim @load == if result { old @load + [blend] } else { old @load }
  claim identical(self, Game { ..old self, load: @load })

  if not @has_room() or @load.has(blend) { return false }
  @load.push(blend)
  true
}

// A tile is named by its blend, which stays right even if another tab has changed the load.
pub fn Game.move_tile(edit self, from: Blend, to: Blend) -> Bool {
  claim result == (old @load.has(from) and not old @load.has(to))
  claim identical(self, Game { ..old self, load: @load }) and @load.size == old @load.size
  claim every i, was in old @load {
    @load[i] == if result and was == from { to } else { was }
  }

  index = @load.find(from) else return false
  if @load.has(to) { return false }
  @load[index] = to
  true
}

pub fn Game.remove_tile(edit self, blend: Blend) {
  claim identical(self, Game { ..old self, load: @load })
  claim if old @load.find(blend) is some(i) {
    @load == (old @load)[..i] + (old @load)[i + 1..]
  } else {
    @load == old @load
  }

  claim every other: Blend {
    @load.has(other) == (old @load.has(other) and other != blend)
  }

  @load.retain(other => other != blend)
}

pub fn Game.set_heat(edit self, heat: Heat) {
  claim identical(self, Game { ..old self, heat })

  @heat = heat
}

// Whether the two differ in no more than the load and the heat, which are all that can be undone.
pub fn Game.can_return_to(self, earlier: Game) -> Bool {
  @firings == earlier.firings and @pot == earlier.pot and @is_opened == earlier.is_opened
}

pub fn Game.fire(edit self) -> Bool {
  claim result == (old @load.size == 6)
  claim identical(self, Game { ..old self, firings: @firings, load: @load })
  claim if result {
    @firings == old @firings + [Firing { heat: old @heat, blends: old @load }] and @load.is_empty()
  } else {
    identical(self, old self)
  }

  if @load.size != tiles_per_firing { return false }
  @firings.push(Firing { heat: @heat, blends: @load })
  @load = []
  true
}

pub fn Game.commit(edit self, recipe: Recipe) -> Bool {
  claim result == (old @firings.size == 4 and old @pot is none)
  claim identical(self, if result { Game { ..old self, pot: recipe } } else { old self })

  if @stage() != :choosing { return false }
  @pot = recipe
  true
}

pub fn Game.open_kiln(edit self) {
  claim identical(self, Game { ..old self, is_opened: old @pot is not none })

  if @stage() == :sealed { @is_opened = true }
}

// Something that has come out of the kiln.
pub data Piece { recipe: Recipe, finish: Finish }

pub fn Firing.tiles(self, glaze: Glaze) -> List<Piece> {
  claim result.size == @blends.size
  claim every i, tile in result {
    tile.recipe == Recipe { blend: @blends[i], heat: @heat }
      and tile.finish == glaze.fire(tile.recipe)
  }

  @blends.map(blend => fired(glaze, Recipe { blend, heat: @heat }))
}

// Every tile that has been fired, six to a firing, in the order that they were loaded.
pub fn Game.tiles(self, glaze: Glaze) -> List<Piece> {
  claim result.size == @firings.size * 6
  claim every i, tile in result {
    tile.recipe == Recipe { blend: @firings[i / 6].blends[i % 6], heat: @firings[i / 6].heat }
      and tile.finish == glaze.fire(tile.recipe)
  }

  @firings.flat_map(firing => firing.tiles(glaze))
}

// Nobody sees the pot until the kiln is opened.
pub fn Game.finished_pot(self, glaze: Glaze) -> Piece? {
  claim (result is not none) == @is_opened
  claim if result is some(pot) { @pot == pot.recipe and pot.finish == glaze.fire(pot.recipe) }

  if not @is_opened { return none }
  fired(glaze, try @pot)
}

fn fired(glaze: Glaze, recipe: Recipe) -> Piece { Piece { recipe, finish: glaze.fire(recipe) } }

// Identical blends at the same heat give the same finish, in any firing and on the pot.
pub proof fn recipes_repeat(glaze: Glaze, game: Game, first: Firing, second: Firing) {
  claim every one in first.tiles(glaze) {
    every other in second.tiles(glaze) { one.recipe != other.recipe or one.finish == other.finish }
  }

  claim if game.finished_pot(glaze) is some(pot) {
    every tile in first.tiles(glaze) { tile.recipe != pot.recipe or tile.finish == pot.finish }
  }

  claim every one in game.tiles(glaze) {
    every other in game.tiles(glaze) { one.recipe != other.recipe or one.finish == other.finish }
  }

  claim if game.finished_pot(glaze) is some(pot) {
    every tile in game.tiles(glaze) { tile.recipe != pot.recipe or tile.finish == pot.finish }
  }
}
