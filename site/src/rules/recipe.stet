// What decides how a piece comes out of the kiln.
import json { Json }
import ./blend { Blend }

pub table Heat | celsius: Int {
  lowest       | 1180
  low          | 1210
  middle       | 1240
  high         | 1270
  highest      | 1300
}

pub Heat is Json

pub fn Heat.label(self) -> Text { "{@celsius} °C" }

pub data Recipe { blend: Blend, heat: Heat }
pub Recipe is Json

// Where a piece's crystals and streaks fall. Identical recipes match down to the last of them.
pub fn Recipe.pattern(self) -> Int { ((@blend.a * 101 + @blend.b) * 5 + Int(@heat)) * 16 }

pub fn Recipe.label(self) -> Text { "{@blend.label()} at {@heat.label()}" }

// A bowl's position in its set. A single bowl's is 0.
pub type Place = Int where 0 <= it < 3

// A set's three pots, in the order of its bowls. They're fired together, so they have one heat.
pub data Pots { blends: [Blend; 3], heat: Heat }
pub Pots is Json

pub fn Pots.recipe(self, place: Place) -> Recipe { Recipe { blend: @blends[place], heat: @heat } }
