// The only part of the page that knows the answers, as package.stet requires. It gives out nothing
// but the clues that a saved game has earned.
import ./desk
import ./rules/clues { Clues }
import ./rules/puzzle { BowlNumber, Puzzle }

// This is kept, so that a move doesn't repeat the search for a target.
live mystery = Puzzle.numbered(desk.number)

pub live known = clues.of(@mystery, desk.book.game_for(desk.number))

pub fn known_about(number: BowlNumber) -> Clues {
  clues.of(Puzzle.numbered(number), desk.book.game_for(number))
}
