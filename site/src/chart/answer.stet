// What's drawn over the terrain at one heat, once the kiln is open.
import browser
import ../paint/canvas
import ../rules/blend { Blend }
import ../rules/clues
import ../rules/finish
import ../rules/game { Game, Piece }
import ../rules/point { Point }
import ../rules/puzzle { Puzzle }
import ../rules/puzzle_set { PuzzleSet }
import ../rules/recipe { BowlIndex, Heat }
import ../rules/set_game { SetGame }
import ./buckets
import ./layout
import ./marks { at }
import ./slate

pub data Answer { twins: List<Blend>, tiles: List<Piece>, stars: List<Blend>, pot: Blend? }

// `bowls` is her one bowl or a set's three, and the twins and the pot are those of the one at
// `index`.
pub fn at_heat(
  heat: Heat,
  bowls: [Puzzle],
  index: BowlIndex,
  tiles: [Piece],
  pot: Piece,
) -> Answer {
  require index < bowls.size

  // A piece is marked just at the heat that it was fired at, and her blends at every heat.
  claim result.pot == if pot.recipe.heat == heat { some(pot.recipe.blend) } else { none }
  claim result.tiles == tiles.filter(tile => tile.recipe.heat == heat)
  claim result.stars == bowls.map(bowl => bowl.secret.blend)

  Answer {
    twins: bowls[index].twins_at(heat),
    tiles: tiles.filter(tile => tile.recipe.heat == heat),
    stars: bowls.map(bowl => bowl.secret.blend),
    pot: if pot.recipe.heat == heat { pot.recipe.blend } else { none },
  }
}

// The map never contradicts the score: the pot is ringed among the twins just when it's a twin.
pub proof fn the_ring_agrees_with_the_score(mystery: Puzzle, played: Game, heat: Heat) {
  spec known = clues.of(mystery, played)
  claim if known.pot is some(pot) {
    shown = at_heat(heat, [mystery], 0, known.tiles, pot)
    is_twin = finish.kinship_for(pot.finish.likeness(known.bowl)) == :twin
    if shown.pot is some(ringed) {
      shown.twins.has(ringed) == is_twin
    } else {
      heat != pot.recipe.heat
    }
  }
}

// The same goes for whichever of a set's bowls is chosen.
pub proof fn each_ring_agrees_with_its_score(
  mystery: PuzzleSet,
  played: SetGame,
  index: BowlIndex,
  heat: Heat,
) {
  spec known = clues.of_set(mystery, played)[index]
  claim if known.pot is some(pot) and known.score() is some(score) {
    shown = at_heat(heat, mystery.bowls, index, known.tiles, pot)
    if shown.pot is some(ringed) {
      shown.twins.has(ringed) == (finish.kinship_for(score) == :twin)
    } else {
      heat != pot.recipe.heat
    }
  }
}

pub fn draw(pen: CanvasRenderingContext2D, answer: Answer) {
  canvas.begin(pen, layout.width)
  slate.draw_frame(pen)
  slate.draw_scales(pen)
  buckets.draw_buckets(pen)
  for tile in answer.tiles { at(pen, tile.recipe.blend, () => marks.draw_dot(pen)) }
  trace_border(pen, answer.twins)
  pen.line_cap = :round
  marks.stroke_boldly(pen, slate.chalk)
  if answer.pot is some(mix) { at(pen, mix, () => marks.draw_pot_ring(pen)) }
  for mix in answer.stars { at(pen, mix, () => marks.draw_star(pen)) }
}

// Each blend is a small hexagon, and the border is the sides that have no twin beyond them.
fn trace_border(pen: CanvasRenderingContext2D, twins: [Blend]) {
  region = Set.of(twins)
  pen.begin_path()
  for inside in twins {
    for outside in inside.neighbors(1) {
      if not region.has(outside) { trace_side(pen, point.of(inside), point.of(outside)) }
    }
  }
}

fn trace_side(pen: CanvasRenderingContext2D, inside: Point, outside: Point) {
  (x, y) =
    layout.to_canvas(Point { x: (inside.x + outside.x) / 2.0, y: (inside.y + outside.y) / 2.0 })
  half_side = layout.zoom / point.rise / 4.0
  (right, down) = ((outside.y - inside.y) * half_side, (inside.x - outside.x) * half_side)
  pen.move_to(x - right, y - down)
  pen.line_to(x + right, y + down)
}
