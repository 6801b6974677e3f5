import json
import ./blend
import ./recipe { Pots, Recipe }

fn finish_game(edit book: BowlBook, number: BowlNumber) {
  for _ in 0..4 {
    book.play(number, :fill_load(blend.even))
    book.play(number, :fire_load(book.game_for(number).next_firing()))
  }

  book.play(number, :commit_pot(Recipe { blend: blend.even, heat: :low }))
  book.play(number, :open_kiln)
  expect book.game_for(number).is_opened
}

test "the next bowl skips those that are finished, and wraps round" {
  var book = BowlBook()
  finish_game(edit book, 2)
  book.play(3, :set_heat(:low))
  finish_game(edit book, last_bowl)
  expect book.next_unfinished(1) == 3
    and book.next_unfinished(3) == 4
    and book.next_unfinished(last_bowl - 1) == 1
}

// Ways for an entry in a save to be wrong. None is about a bowl whose number is even.
const bad_entries: List<Text> = [
  `[1,{"heat":"blazing"}]`,
  `[3,{"is_opened":true}]`,
  `[5,{"load":[{"a":50,"b":50,"c":1}]}]`,
  `[7,{"load":[{"a":50,"b":49,"c":1},{"a":50,"b":49,"c":1}]}]`,
  `[9,{"firings":[{"heat":"low","blends":[]}]}]`,
  `[11,"a game"]`,
  `[13]`,
  `[10001,{}]`,
  `["first",{}]`,
  `null`,
]

type Bowl = Int where 1 <= it <= 8

test "every good game is read, whatever is beside it" (
  finished: List<Bowl>,
  moves: List<(Bowl, Move)>,
  damage: List<(u8, u8)>,
) {
  var book = BowlBook()
  for bowl in finished { finish_game(edit book, bowl * 2) }
  for (bowl, move) in moves { book.play(bowl * 2, move) }

  var entries = book.games.map((number, played) => json.encode((number, played)))
  for (position, kind) in damage {
    entries.insert(Int(position) % (entries.size + 1), bad_entries[Int(kind) % bad_entries.size])
  }

  games = "\"games\":[{entries.join(",")}]"
  expect read<BowlBook>("\{{games},\"latest\":{book.latest}}") == book
  for bad_latest in ["0", "10000", "null", `"first"`] {
    expect read<BowlBook>("\{{games},\"latest\":{bad_latest}}")?.games == book.games
  }
}

fn finish_set(edit book: SetBook, number: SetNumber) {
  for _ in 0..4 {
    book.play(number, :fill_load(blend.even))
    book.play(number, :fire_load(book.game_for(number).tests.next_firing()))
  }

  book.play(number, :commit_set(Pots { blends: [blend.even; 3], heat: :low }))
  book.play(number, :open_kiln)
  expect book.game_for(number).is_opened
}

test "the first and the next set skip those that are finished, and wrap round" {
  var book = SetBook()
  expect book.first_unfinished() == 1
  for number in [1, 2, 4, last_set] { finish_set(edit book, SetNumber(number)) }
  book.play(3, :set_heat(:low))
  expect book.first_unfinished() == 3 and book.latest == 3
  expect book.next_unfinished(3) == 5 and book.next_unfinished(last_set - 1) == 3
}

test "when every set is finished, they're still read back, and taken in turn" {
  set_time_limit(120s)
  var book = SetBook()
  for number in 1..=last_set { finish_set(edit book, number) }
  expect book.first_unfinished() == 1 and book.next_unfinished(7) == 8
  expect read<SetBook>(json.encode(book)) == book
}

test "every good set is read, whatever is beside it" {
  var book = SetBook()
  finish_set(edit book, 2)
  book.play(4, :fill_load(blend.even))
  bad = each(
    `[1,{"is_opened":true}]`,
    `[3,{"tests":{"heat":"blazing"}}]`,
    `[5,{"pots":{"blends":[],"heat":"low"}}]`,
    `[1000,{}]`,
    `null`,
  )
  damaged = json.encode(book).replace(`"games":[`, `"games":[` + bad + ",")
  expect read<SetBook>(damaged) == book and not is_sound<SetBook>(damaged)
  expect read<SetBook>(damaged.replace(`"latest":4`, `"latest":1000`))?.latest == 1
  expect read<SetBook>(damaged[..30]) is none
}
