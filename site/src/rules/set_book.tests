import ./blend
import ./recipe { Pots }

fn finish_set(edit book: SetBook, number: SetNumber) {
  for _ in 0..4 {
    book.play(number, :fill_load(blend.even))
    book.play(number, :fire_load(book.game_for(number).tests.next_firing()))
  }

  book.play(number, :commit_set(Pots { blends: [blend.even; 3], heat: :low }))
  book.play(number, :open_kiln)
  expect book.game_for(number).is_opened
}

test "the first and the next set skip those that are finished, and wrap round" {
  var book = SetBook()
  expect book.first_unfinished() == 1
  for number in [1, 2, 4, last_set] { finish_set(edit book, SetNumber(number)) }
  book.play(3, :set_heat(:low))
  expect book.first_unfinished() == 3 and book.latest == 3
  expect book.next_set(3) == 5 and book.next_set(last_set - 1) == 3
}

test "when every set is finished, they're still read back, and taken in turn" {
  set_time_limit(120s)
  var book = SetBook()
  for number in 1..=last_set { finish_set(edit book, number) }
  expect book.first_unfinished() == 1 and book.next_set(7) == 8
  expect read(json.encode(book)) == book
}

test "every good set is read, whatever is beside it" {
  var book = SetBook()
  finish_set(edit book, 2)
  book.play(4, :fill_load(blend.even))
  bad = each(
    `[1,{"is_opened":true}]`,
    `[3,{"tests":{"heat":"blazing"}}]`,
    `[5,{"pots":{"blends":[],"heat":"low"}}]`,
    `[1000,{}]`,
    `null`,
  )
  damaged = json.encode(book).replace(`"games":[`, `"games":[` + bad + ",")
  expect read(damaged) == book and not is_sound(damaged)
  expect read(damaged.replace(`"latest":4`, `"latest":1000`))?.latest == 1
  expect read(damaged[..30]) is none
}
