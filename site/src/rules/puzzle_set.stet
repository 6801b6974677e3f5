// A glaze, and the three bowls that the potter fired together in it.
import random { Rng }
import ./blend { Blend }
import ./finish { Surface, band_at, kinship_for }
import ./glaze { Glaze }
import ./puzzle { Puzzle }
import ./recipe { Heat, Recipe }

pub const last_set = 999
pub type SetNumber = Int where 1 <= it <= last_set

// This isn't the bowls' series, so no set has a bowl's glaze. It was picked for its first set,
// which is handsome and isn't given away by the first fill. Changing it changes every set.
const series = 16

pub const surfaces = [Surface.glossy, Surface.runny, Surface.crystalline]

// Each bowl is a Puzzle, and so is as fair a target as a single one.
pub type PuzzleSet { pub readonly bowls: [Puzzle; 3] }
  claim @bowls[0].bowl().surface == :glossy
  claim @bowls[1].bowl().surface == :runny
  claim @bowls[2].bowl().surface == :crystalline
  // They came from the same buckets and the same kiln.
  claim every i in 0..3 {
    identical(@bowls[i].glaze, @bowls[0].glaze) and @bowls[i].secret.heat == @bowls[0].secret.heat
  }
  // Any two are strangers, in different color bands, and over 20 points apart on some bucket.
  claim every later in 0..3 {
    every earlier in 0..later {
      (one, other) = (@bowls[earlier], @bowls[later])
      kinship_for(one.bowl().likeness(other.bowl())) == :stranger
        and band_at(one.bowl().hue) != band_at(other.bowl().hue)
        and one.secret.blend.distance(other.secret.blend) > 20
    }
  }

// Invents glazes until one has three fair targets at a heat. A test tries every number.
pub fn PuzzleSet.numbered(number: SetNumber) -> PuzzleSet {
  var rng = random.stream(series, number)

  // The heat is drawn first, or the hottest would win. Hardly any glaze runs at the lowest.
  heat = Heat.all[rng.between(1, Heat.all.size - 1)]
  for _ in 0..10_000 {
    glaze = Glaze.invent(edit rng)
    if PuzzleSet.if_found(glaze, heat, edit rng) is some(found) { return found }
  }

  panic("no fair set was found")
}

fn PuzzleSet.if_found(glaze: Glaze, heat: Heat, edit rng: Rng) -> PuzzleSet? {
  tried = List.filled_by(60, _ => random_inner_blend(edit rng))

  // The rarer surfaces go first, so that a glaze that lacks one is soon given up.
  runny = try first_target(glaze, heat, tried, :runny, [])
  crystalline = try first_target(glaze, heat, tried, :crystalline, [runny.secret])
  glossy = try first_target(glaze, heat, tried, :glossy, [runny.secret, crystalline.secret])
  PuzzleSet { bowls: [glossy, runny, crystalline] }
}

fn first_target(
  glaze: Glaze,
  heat: Heat,
  tried: [Blend],
  surface: Surface,
  taken: [Recipe],
) -> Puzzle? {
  claim if result is some(found) {
    identical(found.glaze, glaze)
      and found.secret.heat == heat
      and found.bowl().surface == surface
      and taken.all(other => are_apart(glaze, found.secret, other))
  }

  for mix in tried {
    secret = Recipe { blend: mix, heat }
    if not puzzle.is_worth_finding(glaze, secret, surface) { continue }
    if not taken.all(other => are_apart(glaze, secret, other)) { continue }
    if Puzzle.if_fair(glaze, secret) is some(found) { return found }
  }

  none
}

fn are_apart(glaze: Glaze, first: Recipe, second: Recipe) -> Bool {
  (one, other) = (glaze.fire(first), glaze.fire(second))
  not one.is_related_to(other)
    and band_at(one.hue) != band_at(other.hue)
    and first.blend.distance(second.blend) > 20
}

// No fair target has less than 10 of any bucket.
fn random_inner_blend(edit rng: Rng) -> Blend {
  (first, second) = (rng.between(0, 70), rng.between(0, 70))
  (low, high) = (min(first, second), max(first, second))
  Blend { a: 10 + low, b: 10 + high - low, c: 80 - high }
}
