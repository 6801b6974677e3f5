// The moves that get the kiln ready: loading its tiles, choosing its heat, and undoing those.
import ./cup
import ./desk
import ./kiln
import ./rules/blend { Blend }
import ./rules/move { Move }
import ./rules/recipe { Heat, Recipe }

pub live can_undo = desk.can_undo and not kiln.is_firing

// Nothing can be touched while the kiln is hot.
fn play(move: Move) {
  if not kiln.is_firing { desk.play(move) }
}

pub fn add_tile(added: Blend) { play(:add_tile(added)) }

pub fn move_tile(from: Blend, to: Blend) { play(:move_tile(from, to)) }

pub fn remove_tile(removed: Blend) { play(:remove_tile(removed)) }

pub fn fill_load() { play(:fill_load(cup.mix)) }

pub fn set_heat(heat: Heat) { play(:set_heat(heat)) }

pub fn use_recipe(chosen: Recipe) {
  cup.set_mix(chosen.blend)
  set_heat(chosen.heat)
}

pub fn undo() {
  // It saves a move, and no mix.
  claim never uses Storage.set except [desk.play]

  if @can_undo { desk.undo() }
}
