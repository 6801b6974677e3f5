// What a finish looks like close up. Tiles and pots share this, so a tile is a true sample.
import ../rules/finish { Finish }
import ./color { Color, Tint, ease }
import ./noise { cell, clouds, scatter }

// A place on a piece. Lengths are in millimeters.
pub data Spot {
  // Where it is with the surface laid flat.
  x: F64,
  y: F64,
  // Where it is along the top edge, and how far below that, since glaze runs straight down.
  across: F64,
  down: F64,
  // This is 1 for an even coat, less on a ridge and more in a hollow.
  thickness: F64,
  // How far inside the glaze's lower edge it is. Below zero it's bare clay.
  cover: F64,
}

pub type Skin { finish: Finish, tint: Tint, flat: Color, seed: Int }

pub fn Skin.of(look: Finish, seed: Int) -> Skin {
  Skin { finish: look, tint: color.tint_at(look.hue), flat: color.of_finish(look), seed }
}

// How far the glaze has crept below the line that it was dipped to, from 0 to about 1.
pub fn Skin.creep(self, across: F64) -> F64 {
  waver = clouds(across / 15.0, 0.0, @seed) * 0.12
  sag = ease(0.0, 150.0, F64(@finish.melt)) * 0.25
  if @finish.surface != :runny { return waver + sag }

  lane = cell(across / 11.0)
  off_center = (across / 11.0 - F64(lane) - 0.5) * 2.0
  length = (0.15 + scatter(lane, 0, @seed)) * ease(0.0, 140.0, F64(@finish.melt)) * 0.66
  waver + sag + length * drip_shape(off_center.abs())
}

// A drip has a round tip, and flares out where it leaves the rest of the glaze.
fn drip_shape(off_center: F64) -> F64 {
  tip = max(1.0 - off_center * off_center / 0.3, 0.0).sqrt()
  tip * 0.55 + ease(1.0, 0.35, off_center) * 0.45
}

// How much of the room the surface reflects.
pub fn Skin.gloss(self, spot: Spot) -> F64 {
  if @finish.surface == :chalky { return 0.0 }
  ease(0.0, 0.6, spot.cover) * (0.6 + 0.4 * ease(0.0, 40.0, F64(@finish.melt)))
}

pub fn Skin.color_at(self, spot: Spot) -> Color {
  if spot.cover <= 0.0 { return @bare_clay(spot) }

  glazed = match @finish.surface {
    :chalky => @chalky(spot)
    :glossy => @glossy(spot)
    :runny => @runny(spot)
    :crystalline => @crystalline(spot)
  }

  if spot.cover >= 0.4 { glazed } else { @bare_clay(spot).toward(glazed, spot.cover / 0.4) }
}

// The clay is toasted where it meets the glaze.
fn Skin.bare_clay(self, spot: Spot) -> Color {
  grit = clouds(spot.x * 1.5, spot.y * 1.5, @seed + 1)
  color.clay.times(0.88 + grit * 0.2 - ease(-2.5, 0.0, spot.cover) * 0.3)
}

// Glaze is deeper where it's thick, and it gathers in a roll at its lower edge.
fn Skin.melted(self, spot: Spot, extra_depth: F64) -> Color {
  roll = ease(4.5, 0.5, spot.cover) * 20.0
  mottle = (clouds(spot.x / 16.0, spot.y / 16.0, @seed + 2) - 0.5) * 9.0
  glass = @tint.at_depth(F64(@finish.depth) * spot.thickness + roll + mottle + extra_depth)

  // Where it's thinnest, the iron in the clay burns through.
  glass.toward(color.rust, ease(0.75, 0.4, spot.thickness) * 0.6)
}

fn Skin.chalky(self, spot: Spot) -> Color {
  grit = clouds(spot.x * 1.1, spot.y * 1.1, @seed + 3)
  brush = clouds(spot.across / 14.0, spot.down / 1.6, @seed + 4)
  pinhole = ease(0.86, 0.96, grit)
  @flat.times(0.9 + grit * 0.1 + brush * 0.07 - pinhole * 0.35)
}

// A clear glass, with a fine net of crazing under it.
fn Skin.glossy(self, spot: Spot) -> Color {
  crack = ease(0.06, 0.0, gap_to_crack(spot.x / 8.0, spot.y / 8.0, @seed + 5))
  haze = clouds(spot.x / 26.0, spot.y / 9.0, @seed + 12)
  @melted(spot, crack * 26.0).toward(@tint.bloom, ease(0.45, 1.0, haze) * 0.1)
}

// Fine streaks, like a hare's fur, which stand out more as the glaze gets more fluid.
fn Skin.runny(self, spot: Spot) -> Color {
  lane = spot.across + clouds(spot.across / 9.0, spot.down / 13.0, @seed + 6) * 2.2
  fur = clouds(lane / 0.9, spot.down / 20.0, @seed + 7)
  stream = clouds(lane / 4.5, spot.down / 55.0, @seed + 8)
  fluid = ease(20.0, 140.0, F64(@finish.melt))
  ground = @melted(spot, (0.55 - stream) * 46.0 * fluid + (0.5 - fur) * 14.0)
  froth = ease(0.52, 0.95, fur * 0.5 + stream * 0.5 + ease(26.0, 0.0, spot.down) * 0.2)
  ground.toward(@tint.bloom, froth * 0.8 * fluid)
}

// Round blooms of needles, which grow larger in a more fluid glaze.
fn Skin.crystalline(self, spot: Spot) -> Color {
  ground = @melted(spot, 0.0)
  size = 0.36 + ease(0.0, 110.0, F64(@finish.melt)) * 0.3
  crystal = nearest_crystal(spot.x / 20.0, spot.y / 20.0, size, @seed + 9)
  if crystal.reach > 1.3 { return ground }

  needles = clouds(crystal.x * 24.0, crystal.y * 24.0, crystal.seed)
  fans = clouds(crystal.x * 1.9, crystal.y * 1.9, crystal.seed + 1)
  reach = crystal.reach + (needles - 0.5) * 0.07 + (fans - 0.5) * 0.2
  growth_ring = ease(0.08, 0.0, (reach - 0.76).abs())
  satin = ease(0.2, 0.85, fans) * (0.3 + needles * 0.36) + needles * 0.14
  sheen = 0.12 + satin - growth_ring * 0.14 + ease(0.84, 0.97, reach) * 0.22
  halo = ground.toward(@tint.dark, ease(1.2, 0.95, reach) * 0.5)
  halo.toward(ground.toward(@tint.bloom, min(sheen, 1.0)), ease(1.0, 0.96, reach))
}

// A place as seen from a crystal's middle: the direction to it, and how many radii away it is.
data Sighting { x: F64, y: F64, reach: F64, seed: Int }

// Each cell of a grid may seed one crystal.
fn nearest_crystal(x: F64, y: F64, size: F64, seed: Int) -> Sighting {
  var nearest = Sighting { x: 0.0, y: 0.0, reach: 9.0, seed }
  for row in cell(y) - 1..=cell(y) + 1 {
    for column in cell(x) - 1..=cell(x) + 1 {
      vigor = scatter(column, row, seed)
      if vigor < 0.08 { continue }

      right = x - F64(column) - scatter(column, row, seed + 1)
      down = y - F64(row) - scatter(column, row, seed + 2)
      away = (right * right + down * down).sqrt() + 0.0001
      reach = away / (size * (0.28 + vigor * vigor * 0.85))
      if reach < nearest.reach {
        nearest = Sighting { x: right / away, y: down / away, reach, seed: column * 64 + row }
      }
    }
  }

  nearest
}

// Cracks run midway between points that are scattered one to a cell.
fn gap_to_crack(x: F64, y: F64, seed: Int) -> F64 {
  var nearest = 9.0, second = 9.0
  for row in cell(y) - 1..=cell(y) + 1 {
    for column in cell(x) - 1..=cell(x) + 1 {
      right = x - F64(column) - scatter(column, row, seed)
      down = y - F64(row) - scatter(column, row, seed + 1)
      away = right * right + down * down
      second = min(second, max(nearest, away))
      nearest = min(nearest, away)
    }
  }

  second.sqrt() - nearest.sqrt()
}
