import json
import ./blend
import ./recipe { Recipe }

fn finish_game(edit book: Notebook, number: BowlNumber) {
  for _ in 0..4 {
    book.play(number, :fill_load(blend.even))
    book.play(number, :fire_load(book.game_for(number).next_firing()))
  }

  book.play(number, :commit_pot(Recipe { blend: blend.even, heat: :low }))
  book.play(number, :open_kiln)
  expect book.game_for(number).is_opened
}

test "the next bowl skips those that are finished, and wraps round" {
  var book = Notebook()
  finish_game(edit book, 2)
  book.play(3, :set_heat(:low))
  finish_game(edit book, last_bowl)
  expect book.next_bowl(1) == 3 and book.next_bowl(3) == 4 and book.next_bowl(last_bowl - 1) == 1
}

// Ways for an entry in a save to be wrong. None is about a bowl whose number is even.
const bad_entries: List<Text> = [
  `[1,{"heat":"blazing"}]`,
  `[3,{"is_opened":true}]`,
  `[5,{"load":[{"a":50,"b":50,"c":1}]}]`,
  `[7,{"load":[{"a":50,"b":49,"c":1},{"a":50,"b":49,"c":1}]}]`,
  `[9,{"firings":[{"heat":"low","blends":[]}]}]`,
  `[11,"a game"]`,
  `[13]`,
  `[10001,{}]`,
  `["first",{}]`,
  `null`,
]

type Bowl = Int where 1 <= it <= 8

test "every good game is read, whatever is beside it" (
  finished: List<Bowl>,
  moves: List<(Bowl, Move)>,
  damage: List<(u8, u8)>,
) {
  var book = Notebook()
  for bowl in finished { finish_game(edit book, bowl * 2) }
  for (bowl, move) in moves { book.play(bowl * 2, move) }

  var entries = book.games.map((number, played) => json.encode((number, played)))
  for (place, kind) in damage {
    entries.insert(Int(place) % (entries.size + 1), bad_entries[Int(kind) % bad_entries.size])
  }

  games = "\"games\":[{entries.join(",")}]"
  expect read("\{{games},\"latest\":{book.latest}}") == book
  for bad_latest in ["0", "10000", "null", `"first"`] {
    expect read("\{{games},\"latest\":{bad_latest}}")?.games == book.games
  }
}
