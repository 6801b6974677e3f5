import random
import ./blend { Blend }
import ./game { Firing }
import ./puzzle_set { last_set }
import ./recipe { Heat }
import ./report

// The clues at the end of a set, whose every firing was these tiles at the pots' heat.
fn ending(
  mystery: PuzzleSet,
  pots: Pots,
  tiles: [Blend] = blend.even.neighbors(1)[..6],
) -> List<Clues> {
  var played = SetGame()
  played.play(:set_heat(pots.heat))
  for _ in 0..4 {
    for mix in tiles { played.play(:add_tile(mix)) }
    played.play(:fire_load(Firing { heat: pots.heat, blends: tiles }))
  }

  played.play(:commit_set(pots))
  expect lowest_score(of_set(mystery, played)) is none
  played.play(:open_kiln)
  of_set(mystery, played)
}

fn her_pots(mystery: PuzzleSet) -> Pots {
  [glossy, runny, crystalline] = mystery.bowls
  Pots {
    blends: [glossy.secret.blend, runny.secret.blend, crystalline.secret.blend],
    heat: glossy.secret.heat,
  }
}

test "every set is won at her heat, and one heat away scores 85%, or 74% with a new surface" {
  set_time_limit(120s)
  var rng = random.new(1), sisters = 0, cousins = 0
  for number in 1..=last_set {
    mystery = PuzzleSet.numbered(number)
    hers = her_pots(mystery)
    expect lowest_score(ending(mystery, hers)) == 100

    var near = copy hers
    for edit mix in near.blends {
      mix = rng.choice(mix.neighbors(3)) else panic("there are 37")
    }

    expect ending(mystery, near).all(it => (it.score() else 0) >= 90)

    for heat in Heat.all.filter(it => (it.celsius - hers.heat.celsius).abs() == 30) {
      known = ending(mystery, Pots { ..hers, heat })
      kept = known.map(it => it.pot?.finish.surface == it.bowl.surface)
      for i, clues in known {
        expect clues.score() == if kept[i] { 85 } else { 74 }
      }

      expect lowest_score(known) == if kept.has(false) { 74 } else { 85 }
      if kept.has(false) { cousins += 1 } else { sisters += 1 }
    }
  }

  expect sisters > 0 and cousins > 0
}

test "two pots that are swapped are strangers with equal scores" (number: puzzle_set.SetNumber) {
  mystery = PuzzleSet.numbered(number)
  var swapped = her_pots(mystery)
  swapped.blends.swap(0, 1)
  known = ending(mystery, swapped)
  expect (known[0].score() else 100) < 60 and known[0].score() == known[1].score()
  expect known[2].score() == 100 and lowest_score(known) == known[0].score()
}

test "a set's report colors each tile by its best kinship to any bowl" {
  mystery = PuzzleSet.numbered(1)
  hers = her_pots(mystery)
  corners = [
    Blend { a: 100, b: 0, c: 0 },
    Blend { a: 0, b: 100, c: 0 },
    Blend { a: 0, b: 0, c: 100 },
  ]
  known =
    ending(mystery, Pots { ..hers, blends: [hers.blends[0]; 3] }, tiles: hers.blends[..] + corners)

  // Each of her blends is a twin of one bowl, and a stranger to the other two.
  expect report.write(:set(1), known)
    == "Three Buckets of Glaze, set no. 1\n"
      + "🟨🟨🟨⬛⬛⬛\n".repeat(4)
      + "My set was a stranger: 100%, 50% and 0%."
}
