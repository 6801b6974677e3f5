// A save holds only a bowl's number and the player's choices, and a link holds only the number. So
// if a test here fails, games that are saved or shared have changed. Undo the change that did it,
// and don't record new fingerprints. New kinds of bowl need new numbers.
import ./blend { Blend }
import ./finish { Finish }
import ./puzzle { BowlNumber, Puzzle }
import ./puzzle_set { PuzzleSet, SetNumber }
import ./recipe { Heat, Recipe }

fn described(number: BowlNumber) -> Text {
  mystery = Puzzle.numbered(number)
  look = mystery.bowl()
  "{mystery.secret.label()}: {look.name()} {look.hue} {look.depth} {look.melt}"
}

test described {
  1    => "A 61 · B 16 · C 23 at 1300 °C: crystalline turquoise 957 78 74"
  2    => "A 29 · B 56 · C 15 at 1270 °C: runny persimmon 545 55 122"
  4    => "A 30 · B 11 · C 59 at 1240 °C: glossy plum 1144 52 54"
  187  => "A 21 · B 62 · C 17 at 1270 °C: crystalline honey 638 85 88"
  9999 => "A 53 · B 18 · C 29 at 1300 °C: crystalline moss 734 71 82"
}

// This is FNV-1a, a number at a time.
type Fingerprint { sum: u32 = 0x811c9dc5 }

fn Fingerprint.add(edit self, number: Int) { @sum = (@sum ^ u32.wrap(number)) *% 0x01000193 }

// A piece's score is added too, since that's also worked out afresh from a save.
fn Fingerprint.add_piece(edit self, mystery: Puzzle, bowl: Finish, fired: Recipe) {
  look = mystery.glaze.fire(fired)
  for number in [fired.blend.a, fired.blend.b, fired.heat.celsius] { @add(number) }
  for number in [Int(look.surface), look.hue, look.depth, look.melt] { @add(number) }
  @add(look.likeness(bowl))
}

fn Fingerprint.add_bowl(edit self, mystery: Puzzle, number: Int, samples: [Blend]) {
  bowl = mystery.bowl()
  @add_piece(mystery, bowl, mystery.secret)
  for i, mix in samples {
    @add_piece(mystery, bowl, Recipe { blend: mix, heat: Heat.all[(number + i) % 5] })
  }
}

// Each bowl's recipe, and 21 blends from all over its chart, at heats that take turns.
fn fingerprint_of_bowls(first: BowlNumber, last: BowlNumber) -> u32 {
  samples = blend.all().filter(mix => mix.a % 20 == 0 and mix.b % 20 == 0)
  var print = Fingerprint {}
  for number in first..=last { print.add_bowl(Puzzle.numbered(number), number, samples) }
  print.sum
}

test "every number means the bowl that it always has" {
  set_time_limit(120s)
  thousands = List.filled_by(10, i => fingerprint_of_bowls(max(i * 1000, 1), i * 1000 + 999))
  expect thousands == [
    1115775251, 3010714564, 1373363144, 56515386, 874549972,
    699682260, 1673290567, 3652604537, 1265169475, 3776724865,
  ]
}

fn fingerprint_of_map(number: BowlNumber) -> u32 {
  mystery = Puzzle.numbered(number)
  bowl = mystery.bowl()
  var print = Fingerprint {}
  for heat in Heat.all {
    for mix in blend.all() { print.add_piece(mystery, bowl, Recipe { blend: mix, heat }) }
  }

  print.sum
}

test "the first bowls' maps are as they always were, at every blend and heat" {
  expect List.filled_by(8, i => fingerprint_of_map(i + 1))
    == [75550910, 1164743415, 1519376417, 133238093, 928765130, 3808777932, 2167047880, 2386067211]
}

test "the first set is as it always was" {
  expect PuzzleSet.numbered(1).bowls.map(it => "{it.secret.label()}: {it.bowl().name()}") == [
    "A 69 · B 18 · C 13 at 1210 °C: glossy plum",
    "A 47 · B 39 · C 14 at 1210 °C: runny oxblood",
    "A 13 · B 70 · C 17 at 1210 °C: crystalline honey",
  ]
}

// The same as for a bowl, for each of a set's three.
fn fingerprint_of_sets(first: SetNumber, last: SetNumber) -> u32 {
  samples = blend.all().filter(mix => mix.a % 20 == 0 and mix.b % 20 == 0)
  var print = Fingerprint {}
  for number in first..=last {
    for mystery in PuzzleSet.numbered(number).bowls { print.add_bowl(mystery, number, samples) }
  }

  print.sum
}

test "every number means the set that it always has" {
  set_time_limit(120s)
  expect List.filled_by(3, i => fingerprint_of_sets(i * 333 + 1, i * 333 + 333))
    == [2435400379, 2585004256, 1530613948]
}
