import ./blend
import ./recipe { Recipe }
import ./spread

fn finish_game(edit played: Game) {
  for _ in 0..4 {
    spread.fill_load(edit played, blend.even)
    expect played.fire()
  }

  expect played.commit(Recipe { blend: blend.even, heat: :low })
  played.open_kiln()
}

test "the next bowl skips those that are finished, and wraps round" {
  var book = Notebook {}
  book.play(2, it => finish_game(edit it))
  book.play(3, it => it.set_heat(:low))
  book.play(last_bowl, it => finish_game(edit it))
  expect book.next_bowl(1) == 3 and book.next_bowl(3) == 4 and book.next_bowl(last_bowl - 1) == 1
}
