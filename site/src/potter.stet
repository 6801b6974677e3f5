// The only part of the page that knows the answers, as package.stet requires. It gives out nothing
// but what a saved game has earned, and no verdict until the kiln's door is down.
import ./desk
import ./kiln
import ./rules/book { Book }
import ./rules/challenge { Challenge }
import ./rules/clues { Clues }
import ./rules/finish { Likeness }
import ./rules/game { Piece }
import ./rules/puzzle { BowlNumber, Puzzle }
import ./rules/puzzle_set { PuzzleSet, SetNumber }
import ./rules/recipe { BowlIndex }
import ./rules/report
import ./rules/target { Target, Verdict }

type Mystery = bowl(BowlNumber, Puzzle) | set(SetNumber, PuzzleSet)

// This is kept, so that a move doesn't repeat the search for a target.
live mystery = mystery_of(desk.current)

// The clues to each bowl, of which a set has three.
live known = clues_to(@mystery)

// The clues have the ending as soon as the kiln is opened, but it's held back until the last brick
// of the door is out. Every score, verdict and recipe of hers that the table shows comes from here.
live revealed: List<Clues> = if kiln.is_opening { [] } else { @known }

pub live tiles: List<Piece> = clues.fired_tiles(@known)

// Her one bowl, or a set's three.
pub live targets = List.filled_by(@known.size, i => target_at(BowlIndex(i)))

// The whole game's score, which is its worst pot's.
pub live score: Likeness? = clues.lowest_score(@revealed)
pub live is_perfect = @targets.all(it => it.verdict?.is_perfect() == true)

// Her glaze and her recipes, for the hidden map.
pub live puzzles: List<Puzzle> = @revealed.filter_map(it => it.answer)

pub fn write_report() -> Text? { report.write(desk.current, @revealed) }

fn target_at(index: BowlIndex) -> Target {
  look = @known[index].bowl
  Target {
    index,
    name: if desk.is_set { "the {look.surface.name} bowl" } else { "the bowl" },
    look,
    pattern: @known[index].bowl_pattern,
    pot_in_doorway: @known[index].pot,
    verdict: if @revealed.get(index) is some(told) { Verdict.of(told) } else { none },
  }
}

// This is only for Your pots, which lists any game as it's saved, and doesn't wait for the door.
pub fn known_about(played: Challenge) -> List<Clues> { clues_to(mystery_of(played)) }

fn mystery_of(played: Challenge) -> Mystery {
  match played {
    :bowl(number) => :bowl(number, Puzzle.numbered(number))
    :set(number) => :set(number, PuzzleSet.numbered(number))
  }
}

fn clues_to(hidden: Mystery) -> List<Clues> {
  match hidden {
    :bowl(number, single) => [clues.of(single, desk.bowls.game_for(number))]
    :set(number, three) => clues.of_set(three, desk.sets.game_for(number))
  }
}
