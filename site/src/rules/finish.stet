// How a fired glaze looks, and how alike two of them are.

pub type Surface = chalky | glossy | runny | crystalline

// The color bands are a ring, on which each blends into the next.
pub type Band = celadon | turquoise | cobalt | plum | oxblood | persimmon | honey | moss

pub const band_width = 100

// A hue counts round the ring of bands. One glaze covers less than a turn, and its hues don't wrap,
// so two of them can be compared by subtracting.
pub type Hue = Int where 0 <= it <= 2000

// From a pale wash to the deepest color.
pub type Depth = Int where 0 <= it <= 100

// How many degrees the kiln went past the blend's melting point.
pub type Melt = Int where -300 <= it <= 300

pub data Finish { surface: Surface, hue: Hue, depth: Depth, melt: Melt }

pub fn band_at(hue: Hue) -> Band { Band.all[hue / band_width % Band.all.size] }

pub fn Finish.name(self) -> Text { "{@surface.name} {band_at(@hue).name}" }

pub type Likeness = Int where 0 <= it <= 100

pub table Kinship | least: Likeness {
  stranger        | 0
  cousin          | 60
  sister          | 75
  twin            | 90
}

// A finish is only as like another as its worst feature is, so a perfect color can't make up for
// the wrong melt.
pub fn Finish.likeness(self, other: Finish) -> Likeness {
  claim (result == 100) == (self == other)

  // With the wrong surface it's a cousin at best, and chalk is a stranger to anything melted.
  claim if @surface != other.surface { kinship_for(result) is :stranger | :cousin }
  claim if (@surface == :chalky) != (other.surface == :chalky) { kinship_for(result) == :stranger }

  by_color = 100 - hue_cost(@hue - other.hue)
  by_depth = 100 - depth_cost(@depth - other.depth)
  by_melt = 100 - melt_cost(@melt - other.melt)
  max(0, min(min(by_color, by_depth), min(by_melt, ceiling(@surface, other.surface))))
}

// A feature loses this many points of likeness for so many steps of difference.
data Rate { points: Int, steps: Int }

const hue_rate = Rate { points: 2, steps: 5 }
const depth_rate = Rate { points: 5, steps: 3 }
const melt_rate = Rate { points: 1, steps: 2 }

fn Rate.cost(self, difference: Int) -> Int { (difference.abs() * @points).ceil_div(@steps) }

// These give the points of likeness that a difference loses.
pub fn hue_cost(difference: Int) -> Int { hue_rate.cost(difference) }
pub fn depth_cost(difference: Int) -> Int { depth_rate.cost(difference) }
pub fn melt_cost(difference: Int) -> Int { melt_rate.cost(difference) }

// These go the other way, to the difference that would lose some points. It has their sign.
pub fn hue_difference(points: Int) -> Int { points * hue_rate.steps / hue_rate.points }

pub fn depth_difference(points: Int) -> F64 {
  F64(points) * (F64(depth_rate.steps) / F64(depth_rate.points))
}

// The best likeness that two surfaces allow.
fn ceiling(first: Surface, second: Surface) -> Likeness {
  if first == second { return 100 }
  if first == :chalky or second == :chalky { return Kinship.cousin.least - 1 }
  Kinship.sister.least - 1
}

// Getting closer in every feature never lowers a score.
pub proof fn closer_is_no_worse(bowl: Finish, near: Finish, far: Finish) {
  require near.surface == far.surface or near.surface == bowl.surface
  require (near.hue - bowl.hue).abs() <= (far.hue - bowl.hue).abs()
  require (near.depth - bowl.depth).abs() <= (far.depth - bowl.depth).abs()
  require (near.melt - bowl.melt).abs() <= (far.melt - bowl.melt).abs()
  claim near.likeness(bowl) >= far.likeness(bowl)
}

pub table kinship_for(likeness: Likeness) -> Kinship {
  90..=100 => :twin
  75..=89  => :sister
  60..=74  => :cousin
  else     => :stranger
}

claim every likeness: Likeness, kinship: Kinship {
  (likeness >= kinship.least) == (Int(kinship_for(likeness)) >= Int(kinship))
}

pub fn Finish.is_twin_of(self, other: Finish) -> Bool {
  // Nothing that plainly looks different is ever called a twin, and all that's this close is.
  claim result
    == (@surface == other.surface
      and (@hue - other.hue).abs() <= 25
      and (@depth - other.depth).abs() <= 6
      and (@melt - other.melt).abs() <= 20)

  // The page names a piece's kinship by this other route.
  claim result == (kinship_for(@likeness(other)) == :twin)

  @likeness(other) >= Kinship.twin.least
}

pub fn Finish.is_related_to(self, other: Finish) -> Bool {
  // Relatives are both melted or both chalky, in the same color band or the next, and about as
  // deep.
  claim if result {
    (@surface == :chalky) == (other.surface == :chalky)
      and (@hue / band_width - other.hue / band_width).abs() <= 1
      and (@depth - other.depth).abs() <= 24
  }

  @likeness(other) >= Kinship.cousin.least
}
