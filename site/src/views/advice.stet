// A line above the chart that says what to do next.
import ../studio

pub view Advice() { <p class="advice" role="status">{advice()}</p> }

fn advice() -> Str {
  if studio.is_firing { return "The kiln is climbing…" }
  if not studio.progress.has_room() { return "The kiln is full. Choose a heat, and fire it." }
  if studio.tiles.is_empty() {
    return "Pick six blends on the chart. Spread them wide, to learn how the colors lie."
  }

  if studio.tiles.any(tile => studio.kinship_of(tile) == :twin) {
    return "You’ve fired a twin! Test close around it, and see how near to perfect you can get."
  }

  if studio.tiles.all(tile => tile.finish.surface == :chalky) {
    return "Nothing has melted yet. Try more heat, or other blends."
  }

  "Pick up each tile to compare it with the bowl, and then load six more."
}
