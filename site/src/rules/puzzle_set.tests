fn all_sets() -> List<PuzzleSet> { List.filled_by(last_set, i => PuzzleSet.numbered(i + 1)) }

test "every number has a set, in many colors and from every heat but the lowest" {
  set_time_limit(120s)
  sets = all_sets()
  for heat in Heat.all[1..] {
    expect sets.count(set => set.bowls[0].secret.heat == heat) >= 200
  }

  for band in finish.Band.all {
    for index in 0..3 {
      expect sets.count(set => band_at(set.bowls[index].bowl().hue) == band) >= 50
    }
  }
}

// Two glazes are different if any of these comes out differently.
fn samples_of(glaze: Glaze) -> List<finish.Finish> {
  [(100, 0), (0, 100), (0, 0), (34, 33)].map(((a, b)) => {
    mix = Blend { a: blend.Share(a), b: blend.Share(b), c: blend.Share(100 - a - b) }
    glaze.fire(Recipe { blend: mix, heat: :middle })
  })
}

test "each set has a glaze that no bowl or other set has" {
  set_time_limit(120s)
  of_bowls = Set.of(List.filled_by(puzzle.last_bowl, i => samples_of(Puzzle.numbered(i + 1).glaze)))
  of_sets = all_sets().map(set => samples_of(set.bowls[0].glaze))
  expect Set.of(of_sets).size == 999 and not of_sets.any(samples => of_bowls.has(samples))
}

fn twin_count(target: Puzzle) -> Int { target.twins_at(target.secret.heat).size }

test "a set's targets are about as wide as single bowls, and too small to stumble on" {
  set_time_limit(120s)
  in_sets = List.filled_by(300, i => twin_count(PuzzleSet.numbered(i / 3 + 1).bowls[i % 3]))
  single = List.filled_by(300, i => twin_count(Puzzle.numbered(i + 1)))
  expect in_sets.all(count => 37 <= count <= 5151 / 20)
  expect (in_sets.sum() - single.sum()).abs() <= single.sum() / 20
}
