// The game on the table, and the moves that the page can make in it.
import ./desk
import ./kiln
import ./mixes
import ./potter
import ./rules/blend { Blend }
import ./rules/finish { Kinship }
import ./rules/game { Piece, tiles_per_firing }
import ./rules/move { Move }
import ./rules/recipe { Heat, BowlIndex, Pots, Recipe }
import ./rules/target { Target }

// Which of a set's bowls is chosen. All that's said below of a bowl, its mix or its pot is about
// that one.
pub live bowl_index: BowlIndex = if desk.is_set { @chosen_index } else { 0 }
var chosen_index: BowlIndex = 0

// The blend that's in the mixing cup. It follows a drag, which only counts once it's let go. This
// tab keeps its own for each bowl, whatever another tab sets.
pub live mix: Blend = @dragged_mix else @settled_mixes[@bowl_index]
var settled_mixes = [blend.even; 3]
var dragged_mix: Blend? = none

// A set's three mixes, at the chosen heat.
pub live mixed_pots = Pots { blends: all_mixes(), heat: desk.progress.heat }

fn all_mixes() -> [Blend; 3] {
  var blends = @settled_mixes
  blends[@bowl_index] = @mix
  blends
}

// The recipe of the tile that the player has picked up to look at.
var picked: Recipe? = none

pub live target = potter.targets[@bowl_index]
pub live shelves = potter.tiles.chunks(tiles_per_firing).list()
pub live can_undo = desk.can_undo and not kiln.is_firing

// Until another is picked up, the tile in hand is the best of the latest firing, or the best of
// them all when the firings are over.
pub live tile_in_hand: Piece? =
  potter.tiles.last_where(tile => @picked == tile.recipe) else best_tile()

fn best_tile() -> Piece? {
  if desk.stage != :testing { return potter.tiles.max_by(tile => likeness_of(tile)) }
  latest = try @shelves.last()
  latest.max_by(tile => likeness_of(tile))
}

task clear_table {
  restart on desk.current

  @chosen_index = 0
  for i in 0..potter.targets.size { @settled_mixes[i] = mixes.recall(desk.current, BowlIndex(i)) }
  @dragged_mix = none
  @picked = none
}

pub fn is_chosen(bowl: Target) -> Bool { bowl.index == @bowl_index }

pub fn name_of(bowl: Target) -> Text {
  if desk.is_set { "the {bowl.look.surface.name} bowl" } else { "the bowl" }
}

pub fn likeness_of(piece: Piece) -> finish.Likeness { piece.finish.likeness(@target.look) }

pub fn kinship_of(piece: Piece) -> Kinship { finish.kinship_for(likeness_of(piece)) }

pub fn choose_bowl(chosen: BowlIndex) {
  // Choosing changes no game, and no mix.
  claim never uses Storage.set

  @chosen_index = chosen
  @dragged_mix = none
}

pub fn pick_up(tile: Recipe) { @picked = tile }

pub fn put_down() { @picked = none }

pub fn use_recipe(chosen: Recipe) {
  set_mix(chosen.blend)
  set_heat(chosen.heat)
}

// Nothing can be touched while the kiln is hot.
fn play(move: Move) {
  if not kiln.is_firing { desk.play(move) }
}

pub fn set_mix(chosen: Blend) {
  // Setting the mix is no move, so it changes no game.
  claim never uses Storage.set except [mixes.remember]

  @settled_mixes[@bowl_index] = chosen
  @dragged_mix = none
  mixes.remember(desk.current, @bowl_index, chosen)
}

pub fn drag_mix(to: Blend) { @dragged_mix = to }

pub fn drop_mix() {
  if @dragged_mix is some(chosen) { set_mix(chosen) }
}

pub fn cancel_drag() { @dragged_mix = none }

pub fn set_heat(heat: Heat) { play(:set_heat(heat)) }

pub fn add_tile(added: Blend) { play(:add_tile(added)) }

pub fn move_tile(from: Blend, to: Blend) { play(:move_tile(from, to)) }

pub fn remove_tile(removed: Blend) { play(:remove_tile(removed)) }

pub fn fill_load() { play(:fill_load(@mix)) }

pub fn undo() {
  // It saves a move, and no mix.
  claim never uses Storage.set except [desk.play]

  if @can_undo { desk.undo() }
}
