// A book is one save: a game for each single bowl that the player has started, or for each set.
// Reading a book, playing in it and finding its next game are written once, for both kinds.
import json { Json, RawJson }
import ./game { Game }
import ./move { Move }
import ./playable { Playable }
import ./puzzle { BowlNumber, last_bowl }
import ./puzzle_set { SetNumber, last_set }
import ./set_game { SetGame }

pub trait Book: Json + Copy + Owned {
  type Number: Json + Copy + Owned + Key
  type Played: Playable

  const first_number: Self.Number
  const last_number: Self.Number

  // The last number is followed by the first.
  number_after(number: Self.Number) -> Self.Number

  // This is only for `read`.
  restore(take games: Map<Self.Number, Self.Played>, take latest: Self.Number) -> Self

  started(self) -> read Map<Self.Number, Self.Played>

  play(edit self, number: Self.Number, move: Move)
    claim continues(@started(), old @started())
    claim every other: Self.Number {
      other == number or @started().get(other) == (old @started()).get(other)
    }
    // The move is made, and nothing more is done to its game.
    claim @started().get(number) == (old @game_for(number)).after(move)
}

// Whether every game that had been started is still here, with nothing taken back.
spec fn continues<Number: Key + Copy + Owned, Played: Playable>(
  games: Map<Number, Played>,
  earlier: Map<Number, Played>,
) -> Bool {
  every number, was in earlier { games.get(number) is some(now) and now.goes_on_from(was) }
}

pub fn Book.game_for(self, number: Self.Number) -> Self.Played {
  claim if @started().get(number) is some(saved) {
    result == saved
  } else {
    result == Self.Played.unstarted
  }

  @started().get(number) else Self.Played.unstarted
}

// The first game after this one that isn't finished, or just the next if they all are.
pub fn Book.next_unfinished(self, number: Self.Number) -> Self.Number {
  var next = number
  loop {
    next = Self.number_after(next)
    if @started().get(next)?.is_finished() != true { return next }
    if next == number { return Self.number_after(number) }
  }
}

pub fn Book.first_unfinished(self) -> Self.Number { @next_unfinished(Self.last_number) }

// A save whose parts haven't been checked yet.
data Unchecked is Json { games: List<RawJson> = [], latest: RawJson? }

// Gives none if the text isn't a save at all.
pub fn read<B: Book>(text: Str) -> B? {
  if json.try_decode<B>(text) is some(whole) { return whole }

  // In a damaged save each game is read by itself, so that a bad one costs no other.
  save = try json.try_decode<Unchecked>(text)
  games = save.games.filter_map(entry => json.try_decode<(B.Number, B.Played)>(entry.text()))
  latest = if save.latest is some(raw) { json.try_decode<B.Number>(raw.text()) } else { none }
  B.restore(Map.of(games, entry => entry), latest else B.first_number)
}

// Whether `read` would leave nothing out.
pub fn is_sound<B: Book>(text: Str) -> Bool { json.try_decode<B>(text) is not none }

// The two books follow. They're saved apart, since a page from before sets would write the bowls'
// save back without the sets. Each is a record of its own, since `stet accept` couldn't compare a
// generic one with the old saves. In both, `latest` is the game that was last worked on.

pub type BowlBook {
  pub readonly games: Map<BowlNumber, Game> = Map(),
  pub readonly latest: BowlNumber = 1,
}
  claim every method { continues(@games, old @games) }

pub BowlBook is Json

pub fn BowlBook.new() -> BowlBook { BowlBook {} }

pub BowlBook is Book {
  first_number = 1
  last_number = last_bowl
  fn number_after(number: BowlNumber) -> BowlNumber { number % last_bowl + 1 }
  fn started(self) -> read Map<BowlNumber, Game> { @games }

  fn restore(take games: Map<BowlNumber, Game>, take latest: BowlNumber) -> BowlBook {
    BowlBook { games, latest }
  }

  fn play(edit self, number: BowlNumber, move: Move) {
    @games.get_or_insert(number, Game()).make(move)
    @latest = number
  }
}

pub type SetBook {
  pub readonly games: Map<SetNumber, SetGame> = Map(),
  pub readonly latest: SetNumber = 1,
}
  claim every method { continues(@games, old @games) }

pub SetBook is Json

pub fn SetBook.new() -> SetBook { SetBook {} }

pub SetBook is Book {
  first_number = 1
  last_number = last_set
  fn number_after(number: SetNumber) -> SetNumber { number % last_set + 1 }
  fn started(self) -> read Map<SetNumber, SetGame> { @games }

  fn restore(take games: Map<SetNumber, SetGame>, take latest: SetNumber) -> SetBook {
    SetBook { games, latest }
  }

  fn play(edit self, number: SetNumber, move: Move) {
    @games.get_or_insert(number, SetGame()).make(move)
    @latest = number
  }
}
