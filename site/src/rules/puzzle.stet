// A glaze, and the recipe that made its one beautiful bowl.
import random { Rng }
import ./blend { Blend }
import ./finish { Finish, Surface, band_width }
import ./glaze { Glaze }
import ./recipe { Heat, Recipe }

// The bowls are numbered, and a number gives everyone the same bowl.
pub const last_bowl = 9999
pub type BowlNumber = Int where 1 <= it <= last_bowl

// This was picked for its handsome first few bowls. Changing it changes every bowl, and so the
// meaning of every saved game and shared link.
const series = 371

// A player can miss every bucket's share by this much, and still make a twin of the bowl.
pub const twin_reach = 3

// Out to this far, a miss still looks like the bowl.
pub const family_reach = 10

pub type Puzzle { pub readonly glaze: Glaze, pub readonly secret: Recipe }
  // The target is wide enough to hit.
  claim every mix: Blend {
    if @secret.blend.distance(mix) <= 3 {
      @glaze.fire(Recipe { blend: mix, heat: @secret.heat }).is_twin_of(@glaze.fire(@secret))
    }
  }
  // It has visibly related finishes all around it, and one heat to either side.
  claim every mix: Blend {
    if @secret.blend.distance(mix) <= 10 {
      @glaze.fire(Recipe { blend: mix, heat: @secret.heat }).is_related_to(@glaze.fire(@secret))
    }
  }
  // The next heats count even if they're ever set further apart.
  claim every heat: Heat {
    if (heat.celsius - @secret.heat.celsius).abs() <= 30
        or (Int(heat) - Int(@secret.heat)).abs() == 1 {
      @glaze.fire(Recipe { blend: @secret.blend, heat }).is_related_to(@glaze.fire(@secret))
    }
  }
  // The chart's edge doesn't cut off any of that, and the bowl is never an unmelted one.
  claim @secret.blend.a >= 10 and @secret.blend.b >= 10 and @secret.blend.c >= 10
  claim @glaze.fire(@secret).surface != :chalky

pub fn Puzzle.bowl(self) -> Finish { @glaze.fire(@secret) }

pub fn Puzzle.twins_at(self, heat: Heat) -> List<Blend> {
  claim every mix: Blend {
    result.has(mix) == @glaze.fire(Recipe { blend: mix, heat }).is_twin_of(@glaze.fire(@secret))
  }

  bowl = @bowl()
  blend.all().filter(mix => @glaze.fire(Recipe { blend: mix, heat }).is_twin_of(bowl))
}

// Invents glazes and proposes targets until one is fair. A test tries every number.
pub fn Puzzle.numbered(number: BowlNumber) -> Puzzle {
  var rng = random.stream(series, number)
  surface = surface_of_bowl(number)
  for _ in 0..1000 {
    glaze = Glaze.invent(edit rng)
    for _ in 0..200 {
      secret = random_recipe(edit rng)
      if not is_worth_finding(glaze, secret, surface) { continue }
      if Puzzle.if_fair(glaze, secret) is some(puzzle) { return puzzle }
    }
  }

  panic("no fair target was found")
}

pub fn Puzzle.if_fair(glaze: Glaze, secret: Recipe) -> Puzzle? {
  bowl = glaze.fire(secret)
  middle = secret.blend
  if bowl.surface == :chalky or min(middle.a, min(middle.b, middle.c)) < family_reach {
    return none
  }

  is_wide = middle.neighbors(twin_reach).all(mix => {
    glaze.fire(Recipe { blend: mix, heat: secret.heat }).is_twin_of(bowl)
  })

  if not is_wide { return none }

  has_family = middle.neighbors(family_reach).all(mix => {
    glaze.fire(Recipe { blend: mix, heat: secret.heat }).is_related_to(bowl)
  })

  if not has_family { return none }

  for heat in Heat.all {
    is_next = (heat.celsius - secret.heat.celsius).abs() <= 30
    if is_next and not glaze.fire(Recipe { blend: middle, heat }).is_related_to(bowl) {
      return none
    }
  }

  Puzzle { glaze, secret }
}

// Every other bowl has crystals, since they're the showiest.
fn surface_of_bowl(number: BowlNumber) -> Surface {
  match number % 4 {
    2 => :runny
    0 => :glossy
    else => :crystalline
  }
}

// A good bowl has a strong, clear color, and isn't at the even blend that everyone tries first.
pub fn is_worth_finding(glaze: Glaze, secret: Recipe, surface: Surface) -> Bool {
  bowl = glaze.fire(secret)
  bowl.surface == surface
    and 50 <= bowl.depth <= 85
    and 25 <= bowl.hue % band_width < 75
    and secret.blend.distance(blend.even) > family_reach
}

fn random_recipe(edit rng: Rng) -> Recipe {
  first = rng.between(0, 100)
  second = rng.between(0, 100)
  (low, high) = (min(first, second), max(first, second))
  heat = Heat.all[rng.below(Heat.all.size)]
  Recipe { blend: Blend { a: low, b: high - low, c: 100 - high }, heat }
}
