// The only part of the page that knows the answers, as package.stet requires. It gives out nothing
// but the clues that a saved game has earned.
import ./desk
import ./rules/book { Book }
import ./rules/challenge { Challenge }
import ./rules/clues { Clues }
import ./rules/puzzle { BowlNumber, Puzzle }
import ./rules/puzzle_set { PuzzleSet, SetNumber }

type Mystery = bowl(BowlNumber, Puzzle) | set(SetNumber, PuzzleSet)

// This is kept, so that a move doesn't repeat the search for a target.
live mystery = mystery_of(desk.current)

// The clues to each bowl, of which a set has three.
pub live known = clues_to(@mystery)

pub fn known_about(played: Challenge) -> List<Clues> { clues_to(mystery_of(played)) }

fn mystery_of(played: Challenge) -> Mystery {
  match played {
    :bowl(number) => :bowl(number, Puzzle.numbered(number))
    :set(number) => :set(number, PuzzleSet.numbered(number))
  }
}

fn clues_to(hidden: Mystery) -> List<Clues> {
  match hidden {
    :bowl(number, single) => [clues.of(single, desk.bowls.game_for(number))]
    :set(number, three) => clues.of_set(three, desk.sets.game_for(number))
  }
}
