// The game on the table, and the moves that the page can make in it.
import widgets/toasts
import ./desk
import ./mixes
import ./potter
import ./rules/blend { Blend }
import ./rules/clues
import ./rules/finish { Finish, Kinship }
import ./rules/game { Piece, tiles_per_firing }
import ./rules/move { Move }
import ./rules/puzzle { Puzzle }
import ./rules/recipe { Heat, BowlIndex, Pots, Recipe }

const test_firing_time = 1.5s
pub const pot_firing_time = 3s
pub const opening_time = 2.6s

// Which of a set's bowls is chosen. All that's said below of a bowl, its mix or its pot is about
// that one.
pub live bowl_index: BowlIndex = if desk.is_set { @chosen_index } else { 0 }
var chosen_index: BowlIndex = 0

// The blend that's in the mixing cup. It follows a drag, which only counts once it's let go. This
// tab keeps its own for each bowl, whatever another tab sets.
pub live mix: Blend = @dragged_mix else @settled_mixes[@bowl_index]
var settled_mixes = [blend.even; 3]
var dragged_mix: Blend? = none

// A set's three mixes, at the chosen heat.
pub live mixed_pots = Pots { blends: all_mixes(), heat: @progress.heat }

fn all_mixes() -> [Blend; 3] {
  var blends = @settled_mixes
  blends[@bowl_index] = @mix
  blends
}

// The recipe of the tile that the player has picked up to look at.
var picked: Recipe? = none

pub live progress = desk.game_for(desk.current, @bowl_index)
pub live known = potter.known[@bowl_index]
pub live bowl = @known.bowl
pub live stage = @progress.stage()
pub live tiles = @known.tiles
pub live shelves = @tiles.chunks(tiles_per_firing).list()
pub live pot = @known.pot
pub live is_firing = fire_load.running or fire_pot.running or fire_set.running
pub live is_opening = open_kiln.running
pub live can_undo = desk.can_undo and not @is_firing

// The verdict and the secret are held back until the last brick of the door is out.
pub live judged_pot: Piece? = if @is_opening { none } else { @pot }

pub live answers: List<Puzzle> = if @is_opening {
  []
} else {
  potter.known.filter_map(it => it.answer)
}

pub live answer: Puzzle? = @answers.get(@bowl_index)
pub live score: finish.Likeness? = if @is_opening { none } else { clues.lowest_score(potter.known) }

// Until another is picked up, the tile in hand is the best of the latest firing, or the best of
// them all when the firings are over.
pub live tile_in_hand: Piece? = @tiles.last_where(tile => @picked == tile.recipe) else best_tile()

fn best_tile() -> Piece? {
  if @stage != :testing { return @tiles.max_by(tile => likeness_of(tile)) }
  latest = try @shelves.last()
  latest.max_by(tile => likeness_of(tile))
}

// A firing that's under way mustn't end up in the next bowl's game.
task clear_table {
  restart on desk.current

  fire_load.stop()
  fire_pot.stop()
  fire_set.stop()
  open_kiln.stop()
  @chosen_index = 0
  for i in 0..potter.known.size { @settled_mixes[i] = mixes.recall(desk.current, BowlIndex(i)) }
  @dragged_mix = none
  @picked = none
}

pub fn name_of(hers: Finish) -> Text {
  if desk.is_set { "the {hers.surface.name} bowl" } else { "the bowl" }
}

pub fn likeness_of(piece: Piece) -> finish.Likeness { piece.finish.likeness(@bowl) }

pub fn kinship_of(piece: Piece) -> Kinship { finish.kinship_for(likeness_of(piece)) }

pub fn choose_bowl(chosen: BowlIndex) {
  // Choosing changes no game, and no mix.
  claim never uses Storage.set

  @chosen_index = chosen
  @dragged_mix = none
}

pub fn pick_up(tile: Recipe) { @picked = tile }

pub fn use_recipe(chosen: Recipe) {
  set_mix(chosen.blend)
  set_heat(chosen.heat)
}

// Nothing can be touched while the kiln is hot.
fn play(move: Move) {
  if not @is_firing { desk.play(move) }
}

pub fn set_mix(chosen: Blend) {
  // Setting the mix is no move, so it changes no game.
  claim never uses Storage.set except [mixes.remember]

  @settled_mixes[@bowl_index] = chosen
  @dragged_mix = none
  mixes.remember(desk.current, @bowl_index, chosen)
}

pub fn drag_mix(to: Blend) { @dragged_mix = to }

pub fn drop_mix() {
  if @dragged_mix is some(chosen) { set_mix(chosen) }
}

pub fn cancel_drag() { @dragged_mix = none }

pub fn set_heat(heat: Heat) { play(:set_heat(heat)) }

pub fn add_tile(added: Blend) { play(:add_tile(added)) }

pub fn move_tile(from: Blend, to: Blend) { play(:move_tile(from, to)) }

pub fn remove_tile(removed: Blend) { play(:remove_tile(removed)) }

pub fn fill_load() { play(:fill_load(@mix)) }

pub fn undo() {
  // It saves a move, and no mix.
  claim never uses Storage.set except [desk.play]

  if @can_undo { desk.undo() }
}

pub action fire_load() {
  skip if running

  shown = @progress.next_firing()
  await sleep(test_firing_time)
  desk.play(:fire_load(shown))
  @picked = none
  if not @progress.firings.has(shown) {
    toasts.show("Another tab changed the tiles or the heat, so these weren’t fired.")
  }
}

pub action fire_pot(chosen: Recipe) {
  skip if running

  desk.play(:commit_pot(chosen))
  await sleep(pot_firing_time)
}

pub action fire_set(chosen: Pots) {
  skip if running

  desk.play(:commit_set(chosen))
  await sleep(pot_firing_time)
}

pub action open_kiln() {
  skip if running

  desk.play(:open_kiln)
  await sleep(opening_time)
}
