// Everything that's saved: a game for each bowl that the player has started.
import json { Json }
import ./game { Game }
import ./puzzle { BowlNumber, last_bowl }

// `latest` is the bowl that was last worked on.
pub data Notebook { games: Map<BowlNumber, Game> = Map(), latest: BowlNumber = 1 }
pub Notebook is Json

pub fn Notebook.game_for(self, number: BowlNumber) -> Game { @games.get(number) else Game() }

pub fn Notebook.play(edit self, number: BowlNumber, move: pure fn(edit Game)) {
  move(edit @games.get_or_insert(number, Game()))
  @latest = number
}

// The first bowl after this one that isn't finished. The last bowl is followed by the first.
pub fn Notebook.next_bowl(self, number: BowlNumber) -> BowlNumber {
  for step in 0..last_bowl {
    next = (number + step) % last_bowl + 1
    if not @game_for(next).is_opened { return next }
  }

  number % last_bowl + 1
}
