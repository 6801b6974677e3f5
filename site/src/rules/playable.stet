// What a bowl's game and a set's have in common, which is all that a book needs of either.
import json { Json }
import ./game { Game }
import ./move { Move }
import ./set_game { SetGame }

pub trait Playable: Json + Copy + Owned + Equal {
  const unstarted: Self
  make(edit self, move: Move)
  is_finished(self) -> Bool

  // The firings, the load, the heat and the stage, which are the same for all of a set's bowls.
  progress(self) -> Game

  // Whether nothing has been taken back: no firing, no pot and no opening.
  spec goes_on_from(self, earlier: Self) -> Bool
}

// The game that `make` would leave.
pub spec fn Playable.after(self, move: Move) -> Self {
  var played = self
  played.make(move)
  played
}

pub Game is Playable {
  unstarted = Game()
  fn make(edit self, move: Move) { move.make(edit self) }
  fn is_finished(self) -> Bool { @is_opened }
  fn progress(self) -> Game { self }
  spec fn goes_on_from(self, earlier: Game) -> Bool { @continues(earlier) }
}

pub SetGame is Playable {
  unstarted = SetGame()
  fn make(edit self, move: Move) { @play(move) }
  fn is_finished(self) -> Bool { @is_opened }

  // The bowls' games differ only in the pot's blend, so the first stands for all three.
  fn progress(self) -> Game { @game_for(0) }
  spec fn goes_on_from(self, earlier: SetGame) -> Bool { @continues(earlier) }
}
