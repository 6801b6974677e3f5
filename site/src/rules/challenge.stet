// What the player is trying to match: a single bowl, or a set of three.
import ./puzzle { BowlNumber }
import ./puzzle_set { SetNumber }

pub type Challenge = bowl(BowlNumber) | set(SetNumber)

pub fn Challenge.noun(self) -> Str {
  if self is :set(_) { "set" } else { "bowl" }
}

pub fn Challenge.pots_title(self) -> Str {
  if self is :set(_) { "Your three pots" } else { "Your pot" }
}

pub fn Challenge.number(self) -> Int {
  match self {
    :bowl(number) => number
    :set(number) => number
  }
}
