// One of the potter's bowls, with all that a view may show of it.
import ./clues { Clues }
import ./finish { Finish, Likeness }
import ./game { Piece }
import ./recipe { BowlIndex, Recipe }

// `pot_in_doorway` is only for its picture, which shows through the door as the bricks come out.
// Whatever is said about the pot comes from the verdict.
pub data Target {
  index: BowlIndex,
  // What a sentence calls it: "the bowl", or in a set, such as "the runny bowl".
  name: Text,
  look: Finish,
  pattern: Int,
  pot_in_doorway: Piece?,
  verdict: Verdict?,
}

// How the pot for one bowl came out, and how she made hers.
pub data Verdict { pot: Piece, score: Likeness, her_recipe: Recipe }

pub fn Verdict.of(known: Clues) -> Verdict? {
  Verdict { pot: try known.pot, score: try known.score(), her_recipe: try known.answer?.secret }
}

pub fn Verdict.is_perfect(self) -> Bool { @pot.recipe == @her_recipe }
