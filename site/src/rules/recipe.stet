// What decides how a piece comes out of the kiln.
import json { Json }
import ./blend { Blend }

pub table Heat | celsius: Int {
  lowest       | 1180
  low          | 1210
  middle       | 1240
  high         | 1270
  highest      | 1300
}

pub Heat is Json

pub fn Heat.label(self) -> Text { "{@celsius} °C" }

pub data Recipe { blend: Blend, heat: Heat }
pub Recipe is Json

// paint/skin.stet seeds each layer of a texture with the pattern plus a number from 0 to 12. With
// the patterns this far apart, no layer of one recipe has the seed of another's.
const seeds_per_pattern = 16

// Where a piece's crystals and streaks fall. Identical recipes match down to the last of them.
pub fn Recipe.pattern(self) -> Int {
  // A share has 101 values, and C follows from A and B, so each recipe has its own number.
  number = (@blend.a * 101 + @blend.b) * Heat.all.size + Int(@heat)
  number * seeds_per_pattern
}

pub fn Recipe.label(self) -> Text { "{@blend.label()} at {@heat.label()}" }

// Which of a set's three bowls is meant. A single bowl's is 0.
pub type BowlIndex = Int where 0 <= it < 3

// A set's three pots, in the order of its bowls. They're fired together, so they have one heat.
pub data Pots { blends: [Blend; 3], heat: Heat }
pub Pots is Json

pub fn Pots.recipe(self, index: BowlIndex) -> Recipe {
  Recipe { blend: @blends[index], heat: @heat }
}
