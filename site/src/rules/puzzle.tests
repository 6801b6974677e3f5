test "every number has a bowl" {
  set_time_limit(120s)
  for number in 1..=last_bowl {
    expect Puzzle.numbered(number).bowl().surface == surface_of_bowl(number)
  }
}

test "a number gives the same puzzle each time" (number: BowlNumber) {
  (first, again) = (Puzzle.numbered(number), Puzzle.numbered(number))
  expect first.secret == again.secret and first.bowl() == again.bowl()
}

test "a target is wide enough to hit, but too small to stumble on" {
  for number in 1..=100 {
    puzzle = Puzzle.numbered(number)
    expect 37 <= puzzle.twins_at(puzzle.secret.heat).size <= 5151 / 25
  }
}

test "the bowls come in every color, and from every heat" {
  puzzles = List.filled_by(100, i => Puzzle.numbered(i + 1))
  for band in finish.Band.all {
    expect puzzles.count(puzzle => finish.band_at(puzzle.bowl().hue) == band) >= 5
  }

  for heat in Heat.all {
    expect puzzles.count(puzzle => puzzle.secret.heat == heat) >= 5
  }
}
