// What the player has done about one set: four firings for all three bowls, and then three pots.
import json { Json }
import ./game { Game }
import ./move { Move }
import ./recipe { BowlIndex, Pots }

// The tests are played as a single bowl's are. The pots are one value, so they can't be committed
// apart, or at different heats.
pub type SetGame {
  pub readonly tests: Game = Game(),
  pub readonly pots: Pots? = none,
  pub readonly is_opened: Bool = false,
}
  claim @tests.pot is none
  claim if @pots is not none { @tests.firings.size == 4 }
  claim if @is_opened { @pots is not none }

pub SetGame is Json

pub fn SetGame.new() -> SetGame { SetGame {} }

// Whether nothing has been taken back: no firing, no pot and no opening.
pub spec fn SetGame.continues(self, earlier: SetGame) -> Bool {
  @tests.continues(earlier.tests)
    and (earlier.pots is none or @pots == earlier.pots)
    and (@is_opened or not earlier.is_opened)
}

// The game as one of the bowls sees it, with the shared tiles and its own pot.
pub fn SetGame.game_for(self, index: BowlIndex) -> Game {
  claim result.firings == @tests.firings and result.load == @tests.load
  claim result.heat == @tests.heat and result.is_opened == @is_opened
  claim if @pots is some(pots) {
    result.pot is some(pot) and pot.blend == pots.blends[index] and pot.heat == pots.heat
  } else {
    result.pot is none
  }

  var played = @tests
  if @pots is some(pots) { _ = played.commit(pots.recipe(index)) }
  if @is_opened { played.open_kiln() }
  played
}

// A move that isn't allowed now changes nothing.
pub fn SetGame.play(edit self, move: Move) {
  claim @continues(old self)

  // The pots are committed by their own move, after the fourth firing, and only once.
  claim if move is :commit_set(chosen) and old @tests.firings.size == 4 and old @pots is none {
    @pots == chosen
  } else {
    @pots == old @pots
  }

  claim @is_opened == (old @is_opened or (move is :open_kiln and @pots is not none))

  // Every other move does to the tiles and the heat just what it does in a single bowl's game.
  claim @tests
    == if move is :commit_pot(_) | :commit_set(_) | :open_kiln {
      old @tests
    } else {
      move.made_in(old @tests)
    }

  match move {
    :commit_set(chosen) => if @tests.stage() == :choosing and @pots is none { @pots = chosen }
    :open_kiln => if @pots is not none { @is_opened = true }
    :commit_pot(_) => {}
    else => move.make(edit @tests)
  }
}
