import ./blend { Blend }

fn glaze_for(seed: Int) -> Glaze {
  var rng = random.new(seed)
  Glaze.invent(edit rng)
}

test "the surface follows the melt" {
  melts: List<Melt> = [-1, 0, 19, 20, 75, 76, 105, 106]
  expect melts.map(melt => surface_for(melt, false).name).join(" ")
    == "chalky glossy glossy glossy glossy runny runny runny"
  expect melts.map(melt => surface_for(melt, true).name).join(" ")
    == "chalky glossy glossy crystalline crystalline crystalline crystalline runny"
}

test "more heat melts a blend further, and keeps its color" (seed: u16, mix: Blend) {
  glaze = glaze_for(seed)
  cooler = glaze.fire(Recipe { blend: mix, heat: :low })
  hotter = glaze.fire(Recipe { blend: mix, heat: :middle })
  expect hotter.melt == cooler.melt + 30
  expect hotter.hue == cooler.hue
  expect hotter.depth == min(100, cooler.depth + 3) or cooler.depth == 0
}

test "a glaze has several bands, but never the same one twice" (seed: u16) {
  glaze = glaze_for(seed)
  hues = blend.all().map(mix => glaze.fire(Recipe { blend: mix, heat: :middle }).hue)
  spread = (hues.max() else 0) - (hues.min() else 0)
  expect 3 * band_width < spread < 7 * band_width
}

test "one point of blend makes only a small change" (seed: u16, mix: Blend, heat: Heat) {
  glaze = glaze_for(seed)
  here = glaze.fire(Recipe { blend: mix, heat })
  for neighbor in mix.neighbors(1) {
    there = glaze.fire(Recipe { blend: neighbor, heat })
    expect here.is_twin_of(Finish { ..there, surface: here.surface })
  }
}
