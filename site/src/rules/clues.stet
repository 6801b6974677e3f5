// All that the player may know about a bowl. The potter's recipe, the hidden map and the pot's
// finish aren't in it until the kiln has been opened.
import ./finish { Finish }
import ./game { Game, Piece }
import ./puzzle { Puzzle }
import ./recipe { Recipe }

// `bowl_pattern` places the bowl's crystals and streaks. It comes from her recipe, so that a
// perfect pot matches them, and is only for the painter.
pub data Clues { bowl: Finish, bowl_pattern: Int, tiles: List<Piece>, pot: Piece?, answer: Puzzle? }

pub fn of(mystery: Puzzle, played: Game) -> Clues {
  claim result.bowl == mystery.glaze.fire(mystery.secret)
  claim result.bowl_pattern == mystery.secret.pattern()
  claim result.tiles == played.tiles(mystery.glaze)
  claim result.pot == played.finished_pot(mystery.glaze)
  claim if played.is_opened {
    result.pot is not none and result.answer is some(answer) and identical(answer, mystery)
  } else {
    result.pot is none and result.answer is none
  }

  Clues {
    bowl: mystery.bowl(),
    bowl_pattern: mystery.secret.pattern(),
    tiles: played.tiles(mystery.glaze),
    pot: played.finished_pot(mystery.glaze),
    answer: if played.is_opened { mystery } else { none },
  }
}

// Until the kiln is open, two bowls that look alike and have given the same tiles give the same
// clues, however their recipes, their maps and their pots differ. That covers a field that's added
// later.
pub proof fn nothing_else_shows(first: Puzzle, second: Puzzle, played: Game, replayed: Game) {
  require not played.is_opened and not replayed.is_opened and played.firings == replayed.firings
  require first.glaze.fire(first.secret) == second.glaze.fire(second.secret)
  require every firing in played.firings {
    every blend in firing.blends {
      tested = Recipe { blend, heat: firing.heat }
      first.glaze.fire(tested) == second.glaze.fire(tested)
    }
  }

  claim identical(
    Clues { ..of(first, played), bowl_pattern: 0 },
    Clues { ..of(second, replayed), bowl_pattern: 0 },
  )
}

// A player who comes within 3 points on each bucket, at her heat, isn't denied a twin.
pub proof fn a_near_pot_is_a_twin(mystery: Puzzle, played: Game, chosen: Recipe) {
  require played.is_opened and played.pot == chosen and chosen.heat == mystery.secret.heat
  require (chosen.blend.a - mystery.secret.blend.a).abs() <= 3
  require (chosen.blend.b - mystery.secret.blend.b).abs() <= 3
  require (chosen.blend.c - mystery.secret.blend.c).abs() <= 3

  spec known = of(mystery, played)
  claim known.pot is some(pot) and finish.kinship_for(pot.finish.likeness(known.bowl)) == :twin
}
