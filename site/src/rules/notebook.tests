import ./blend
import ./recipe { Recipe }

fn finish_game(edit book: Notebook, number: BowlNumber) {
  for _ in 0..4 {
    book.play(number, :fill_load(blend.even))
    book.play(number, :fire_load(book.game_for(number).next_firing()))
  }

  book.play(number, :commit_pot(Recipe { blend: blend.even, heat: :low }))
  book.play(number, :open_kiln)
  expect book.game_for(number).is_opened
}

test "the next bowl skips those that are finished, and wraps round" {
  var book = Notebook()
  finish_game(edit book, 2)
  book.play(3, :set_heat(:low))
  finish_game(edit book, last_bowl)
  expect book.next_bowl(1) == 3 and book.next_bowl(3) == 4 and book.next_bowl(last_bowl - 1) == 1
}
