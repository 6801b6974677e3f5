import ./blend { Blend }
import ./recipe { Heat, Recipe }

// Random moves seldom fill and fire a load, so that's a step of its own.
type Step = make(Move) | fill_and_fire(Blend) | commit(Pots) | open

fn moves_for(step: Step, tests: Game) -> List<Move> {
  match step {
    :make(move) => [move]
    :fill_and_fire(middle) => {
      var filled = tests
      Move.fill_load(middle).make(edit filled)
      [Move.fill_load(middle), Move.fire_load(filled.next_firing())]
    }
    :commit(pots) => [Move.commit_set(pots)]
    :open => [Move.open_kiln]
  }
}

test "a set is played as three single games would be, if they kept in step" (steps: List<Step>) {
  var played = SetGame(), singles = List.filled(3, Game())
  for step in List.filled(each(0, 3, 4), Step.fill_and_fire(blend.even)) + steps {
    for move in moves_for(step, played.tests) {
      played.play(move)
      for index, edit single in singles {
        match move {
          :commit_set(pots) =>
            _ = single.commit(Recipe { blend: pots.blends[index], heat: pots.heat })
          :commit_pot(_) => {}
          else => move.make(edit single)
        }

        expect played.game_for(BowlIndex(index)) == single
      }

      expect json.try_decode<SetGame>(json.encode(played)) == played
    }
  }
}

fn tested(firings: Int) -> SetGame {
  var played = SetGame()
  for _ in 0..firings {
    for move in moves_for(:fill_and_fire(blend.even), played.tests) { played.play(move) }
  }

  played
}

const three_alike = Pots { blends: [blend.even; 3], heat: :low }

test "the pots may repeat a blend, and are committed once, after the fourth firing" {
  var early = tested(3), played = tested(4)
  early.play(:commit_set(three_alike))
  expect early == tested(3)
  played.play(:commit_pot(Recipe { blend: blend.even, heat: :low }))
  played.play(:open_kiln)
  expect played == tested(4)
  played.play(:commit_set(three_alike))
  played.play(:commit_set(Pots { ..three_alike, heat: :high }))
  expect played.pots == three_alike and not played.is_opened
}

test "a saved set isn't read if it breaks the rules" {
  even = json.encode(blend.even)
  for (firings, blends, is_read) in [(4, 3, true), (3, 3, false), (4, 2, false), (4, 4, false)] {
    pots = "\{\"blends\":[{List.filled(blends, even).join(",")}],\"heat\":\"low\"}"
    text = "\{\"tests\":{json.encode(tested(firings).tests)},\"pots\":{pots}}"
    expect (json.try_decode<SetGame>(text) is not none) == is_read
  }

  var single = tested(4).tests
  expect json.try_decode<SetGame>("\{\"tests\":{json.encode(single)},\"is_opened\":true}") is none
  expect single.commit(Recipe { blend: blend.even, heat: :low })
  expect json.try_decode<SetGame>("\{\"tests\":{json.encode(single)}}") is none
}
