// Everything that's saved: a game for each bowl that the player has started.
import json { Json, RawJson }
import ./game { Game }
import ./move { Move }
import ./puzzle { BowlNumber, last_bowl }

// `latest` is the bowl that was last worked on.
pub type Notebook {
  pub readonly games: Map<BowlNumber, Game> = Map(),
  pub readonly latest: BowlNumber = 1,
}
  claim every method { @continues(old self) }

pub Notebook is Json

pub fn Notebook.new() -> Notebook { Notebook {} }

// A save whose parts haven't been checked yet.
data Unchecked is Json { games: List<RawJson> = [], latest: RawJson? }

// Gives none if the text isn't a save at all.
pub fn read(text: Str) -> Notebook? {
  if json.try_decode<Notebook>(text) is some(whole) { return whole }

  (games, latest) = try salvage<BowlNumber, Game>(text)
  Notebook { games: Map.of(games, entry => entry), latest: latest else 1 }
}

// In a damaged save each game is read by itself, so that a bad one costs no other. Gives the good
// games, and the latest number.
pub fn salvage<Number: Json + Owned, Played: Json + Owned>(
  text: Str,
) -> (List<(Number, Played)>, Number?)? {
  save = try json.try_decode<Unchecked>(text)
  games = save.games.filter_map(entry => json.try_decode<(Number, Played)>(entry.text()))
  (games, if save.latest is some(raw) { json.try_decode<Number>(raw.text()) } else { none })
}

// Whether `read` would leave nothing out.
pub fn is_sound(text: Str) -> Bool { json.try_decode<Notebook>(text) is not none }

// Whether every game that had been started is still here, with nothing taken back.
pub spec fn Notebook.continues(self, earlier: Notebook) -> Bool {
  every number, was in earlier.games { @games.get(number) is some(now) and now.continues(was) }
}

pub fn Notebook.game_for(self, number: BowlNumber) -> Game {
  claim if @games.get(number) is some(saved) { result == saved } else { result == Game() }

  @games.get(number) else Game()
}

pub fn Notebook.play(edit self, number: BowlNumber, move: Move) {
  claim every other: BowlNumber {
    other == number or @games.get(other) == (old @games).get(other)
  }

  // The move is made, and nothing more is done to its game.
  claim @games.get(number) == move.made_in(old @game_for(number))

  move.make(edit @games.get_or_insert(number, Game()))
  @latest = number
}

// The first bowl after this one that isn't finished. The last bowl is followed by the first.
pub fn Notebook.next_bowl(self, number: BowlNumber) -> BowlNumber {
  for step in 0..last_bowl {
    next = (number + step) % last_bowl + 1
    if not @game_for(next).is_opened { return next }
  }

  number % last_bowl + 1
}

pub fn Notebook.first_unfinished(self) -> BowlNumber { @next_bowl(last_bowl) }
