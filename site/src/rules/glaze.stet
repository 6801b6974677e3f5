// The hidden chemistry of three buckets, which turns a recipe into a finish.
import math { tau }
import random { Rng }
import ./finish { Band, Finish, Melt, Surface, band_width }
import ./point { Point }
import ./recipe { Heat, Recipe }

// A glaze that goes further than this past its melting point slides down the pot.
const runs_above = 75

// Crystals need a glaze that's fluid enough to grow in, but not so fluid that it dissolves them.
const least_crystal_melt = 20
const most_crystal_melt = 105

// Parallel lines that meander across the chart.
type Grain { across: Point, sway: F64, wavelength: F64, phase: F64 }

// A trough in the melting point, which follows one line of its grain.
type Valley { grain: Grain, offset: F64, width: F64, drop: F64 }

// A patch of the chart whose blends can grow crystals.
type Pocket { middle: Point, radius: F64 }

pub type Glaze {
  bands: Grain,
  middle_hue: F64,
  shades: Grain,
  ridge_celsius: F64,
  valleys: List<Valley>,
  pockets: List<Pocket>,
}

pub fn Glaze.invent(edit rng: Rng) -> Glaze {
  // The shades run across the bands, so that a color and its depth together point to one place.
  angle = rng.float() * tau
  crosswise = angle + between(edit rng, 0.19, 0.31) * (if rng.chance(0.5) { tau } else { -tau })
  Glaze {
    bands: Grain.invent(edit rng, angle),
    middle_hue: F64(500 + rng.below(Band.all.size * band_width)),
    shades: Grain.invent(edit rng, crosswise),
    ridge_celsius: between(edit rng, 1275.0, 1305.0),
    valleys: [Valley.invent(edit rng), Valley.invent(edit rng)],
    pockets: [Pocket.invent(edit rng), Pocket.invent(edit rng), Pocket.invent(edit rng)],
  }
}

// Nothing but the recipe goes in, so the same recipe always comes out the same.
pub fn Glaze.fire(self, recipe: Recipe) -> Finish { @fire_at(point.of(recipe.blend), recipe.heat) }

// The same for any point of the chart, so that a map can be drawn smoothly between the blends.
pub fn Glaze.fire_at(self, place: Point, heat: Heat) -> Finish {
  melt = whole(F64(heat.celsius) - @melting_point(place), -300, 300)

  // A hotter kiln fires every blend a shade deeper.
  depth = 44.0 + @shades.position(place) * 1.05 + F64(Int(heat)) * 3.0
  Finish {
    surface: surface_for(melt, @pockets.any(pocket => pocket.has(place))),
    hue: whole(@middle_hue + @bands.position(place) * 5.2, 0, 2000),
    depth: whole(depth, 0, 100),
    melt,
  }
}

pub fn Glaze.melting_point(self, place: Point) -> F64 {
  // Where valleys cross, the second lowers only what the first has left.
  var height = 1.0
  for valley in @valleys { height *= 1.0 - valley.fall(place) }
  @ridge_celsius - (1.0 - height) * 200.0
}

fn surface_for(melt: Melt, can_crystallize: Bool) -> Surface {
  if melt < 0 { return :chalky }
  if can_crystallize and least_crystal_melt <= melt <= most_crystal_melt { return :crystalline }
  if melt > runs_above { :runny } else { :glossy }
}

fn Grain.invent(edit rng: Rng, angle: F64) -> Grain {
  Grain {
    across: Point { x: angle.cos(), y: angle.sin() },
    sway: between(edit rng, 4.0, 8.0),
    wavelength: between(edit rng, 60.0, 100.0),
    phase: rng.float() * tau,
  }
}

// How far across the grain a place is, from the line through the chart's middle.
fn Grain.position(self, place: Point) -> F64 {
  along = place.x * @across.y - place.y * @across.x
  place.x * @across.x + place.y * @across.y + @sway * (along / @wavelength * tau + @phase).sin()
}

fn Valley.invent(edit rng: Rng) -> Valley {
  angle = rng.float() * tau
  Valley {
    grain: Grain.invent(edit rng, angle),
    offset: between(edit rng, 2.0, 24.0),
    width: between(edit rng, 15.0, 23.0),
    drop: between(edit rng, 0.45, 0.7),
  }
}

fn Valley.fall(self, place: Point) -> F64 {
  away = (@grain.position(place) - @offset) / @width
  @drop * (-away * away).exp()
}

fn Pocket.invent(edit rng: Rng) -> Pocket {
  angle = rng.float() * tau
  away = between(edit rng, 8.0, 36.0)
  Pocket {
    middle: Point { x: away * angle.cos(), y: away * angle.sin() },
    radius: between(edit rng, 8.0, 14.0),
  }
}

fn Pocket.has(self, place: Point) -> Bool { place.distance(@middle) <= @radius }

fn between(edit rng: Rng, low: F64, high: F64) -> F64 { low + (high - low) * rng.float() }

fn whole(number: F64, low: Int, high: Int) -> Int {
  require low <= high

  number.round().to_int_clamped(low, high)
}
