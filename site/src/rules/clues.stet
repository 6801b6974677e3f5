// All that the player may know about a bowl. The potter's recipe, the hidden map and the pot's
// finish aren't in it until the kiln has been opened.
import ./finish { Finish, Likeness }
import ./game { Game, Piece }
import ./puzzle { Puzzle }
import ./puzzle_set { PuzzleSet }
import ./recipe { Pots, Recipe }
import ./set_game { SetGame }

// `bowl_pattern` places the bowl's crystals and streaks. It comes from her recipe, so that a
// perfect pot matches them, and is only for the painter.
pub data Clues { bowl: Finish, bowl_pattern: Int, tiles: List<Piece>, pot: Piece?, answer: Puzzle? }

pub fn of(mystery: Puzzle, played: Game) -> Clues {
  claim result.bowl == mystery.glaze.fire(mystery.secret)
  claim result.bowl_pattern == mystery.secret.pattern()
  claim result.tiles == played.tiles(mystery.glaze)
  claim result.pot == played.finished_pot(mystery.glaze)
  claim if played.is_opened {
    result.pot is not none and result.answer is some(answer) and identical(answer, mystery)
  } else {
    result.pot is none and result.answer is none
  }

  Clues {
    bowl: mystery.bowl(),
    bowl_pattern: mystery.secret.pattern(),
    tiles: played.tiles(mystery.glaze),
    pot: played.finished_pot(mystery.glaze),
    answer: if played.is_opened { mystery } else { none },
  }
}

// A set gives the clues of three single bowls, in its order.
pub fn of_set(mystery: PuzzleSet, played: SetGame) -> List<Clues> {
  claim result.size == 3
  claim every index in 0..3 {
    identical(result[index], of(mystery.bowls[index], played.game_for(index)))
  }

  List.filled_by(3, index => of(mystery.bowls[index], played.game_for(index)))
}

// A set's bowls share their tiles, so the first one's clues have them all.
pub fn fired_tiles(known: [Clues]) -> [Piece] { known[0].tiles }

// The pot's likeness to its bowl.
pub fn Clues.score(self) -> Likeness? { @pot.map(pot => pot.finish.likeness(@bowl)) }

// A game's score is its worst pot's.
pub fn lowest_score(known: [Clues]) -> Likeness? {
  claim (result is none) == (every clues in known { clues.pot is none })
  claim if result is some(lowest) {
    (any clues in known { clues.score() == lowest }) and every clues in known {
      if clues.score() is some(score) { lowest <= score }
    }
  }

  known.filter_map(clues => clues.score()).min()
}

// Until the kiln is open, two bowls that look alike and have given the same tiles give the same
// clues, however their recipes, their maps and their pots differ. That covers a field that's added
// later.
pub proof fn nothing_else_shows(first: Puzzle, second: Puzzle, played: Game, replayed: Game) {
  require not played.is_opened and not replayed.is_opened and played.firings == replayed.firings
  require first.glaze.fire(first.secret) == second.glaze.fire(second.secret)
  require every firing in played.firings {
    every blend in firing.blends {
      tested = Recipe { blend, heat: firing.heat }
      first.glaze.fire(tested) == second.glaze.fire(tested)
    }
  }

  claim identical(
    Clues { ..of(first, played), bowl_pattern: 0 },
    Clues { ..of(second, replayed), bowl_pattern: 0 },
  )
}

// A player who comes within 3 points on each bucket, at her heat, isn't denied a twin.
pub proof fn a_near_pot_is_a_twin(mystery: Puzzle, played: Game, chosen: Recipe) {
  require played.is_opened and played.pot == chosen and chosen.heat == mystery.secret.heat
  require (chosen.blend.a - mystery.secret.blend.a).abs() <= 3
  require (chosen.blend.b - mystery.secret.blend.b).abs() <= 3
  require (chosen.blend.c - mystery.secret.blend.c).abs() <= 3

  spec known = of(mystery, played)
  claim known.pot is some(pot) and finish.kinship_for(pot.finish.likeness(known.bowl)) == :twin
}

// Until a set's kiln is open, there's no pot, score or answer to be seen for any of its bowls.
pub proof fn a_set_is_kept_back(mystery: PuzzleSet, played: SetGame) {
  require not played.is_opened

  spec known = of_set(mystery, played)
  claim every clues in known { clues.pot is none and clues.answer is none }
  claim lowest_score(known) is none
}

// Each of a set's pots is its own blend at the one heat, and is scored only against its own bowl.
pub proof fn each_pot_has_its_own_score(mystery: PuzzleSet, played: SetGame, chosen: Pots) {
  require played.is_opened and played.pots == chosen

  spec glaze = mystery.bowls[0].glaze
  claim every index in 0..3 {
    pot = glaze.fire(Recipe { blend: chosen.blends[index], heat: chosen.heat })
    of_set(mystery, played)[index].score() == pot.likeness(glaze.fire(mystery.bowls[index].secret))
  }
}

// Every set can be won: at her heat, three blends that are each within 3 points of hers are twins.
pub proof fn three_near_pots_are_twins(mystery: PuzzleSet, played: SetGame, chosen: Pots) {
  require played.is_opened and played.pots == chosen
  require chosen.heat == mystery.bowls[0].secret.heat
  require every index in 0..3 {
    mystery.bowls[index].secret.blend.distance(chosen.blends[index]) <= 3
  }

  claim lowest_score(of_set(mystery, played)) is some(lowest)
    and finish.kinship_for(lowest) == :twin
}
