// A game for each set that the player has started. It's saved apart from the single bowls'
// notebook, which a page from before sets would write back without it.
import json { Json }
import ./move { Move }
import ./notebook
import ./puzzle_set { SetNumber, last_set }
import ./set_game { SetGame }

// `latest` is the set that was last worked on.
pub type SetBook {
  pub readonly games: Map<SetNumber, SetGame> = Map(),
  pub readonly latest: SetNumber = 1,
}
  claim every method { @continues(old self) }

pub SetBook is Json

pub fn SetBook.new() -> SetBook { SetBook {} }

// Gives none if the text isn't a save at all.
pub fn read(text: Str) -> SetBook? {
  if json.try_decode<SetBook>(text) is some(whole) { return whole }

  (games, latest) = try notebook.salvage<SetNumber, SetGame>(text)
  SetBook { games: Map.of(games, entry => entry), latest: latest else 1 }
}

// Whether `read` would leave nothing out.
pub fn is_sound(text: Str) -> Bool { json.try_decode<SetBook>(text) is not none }

// Whether every game that had been started is still here, with nothing taken back.
pub spec fn SetBook.continues(self, earlier: SetBook) -> Bool {
  every number, was in earlier.games { @games.get(number) is some(now) and now.continues(was) }
}

pub fn SetBook.game_for(self, number: SetNumber) -> SetGame {
  claim if @games.get(number) is some(saved) { result == saved } else { result == SetGame() }

  @games.get(number) else SetGame()
}

pub fn SetBook.play(edit self, number: SetNumber, move: Move) {
  claim every other: SetNumber {
    other == number or @games.get(other) == (old @games).get(other)
  }

  // The move is made, and nothing more is done to its game.
  claim @games.get(number) == (old @game_for(number)).after(move)

  @games.get_or_insert(number, SetGame()).play(move)
  @latest = number
}

// The first set after this one that isn't finished. The last set is followed by the first.
pub fn SetBook.next_set(self, number: SetNumber) -> SetNumber {
  for step in 0..last_set {
    next = (number + step) % last_set + 1
    if not @game_for(next).is_opened { return next }
  }

  number % last_set + 1
}

pub fn SetBook.first_unfinished(self) -> SetNumber { @next_set(last_set) }
