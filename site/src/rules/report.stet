// A finished game in a few lines, to send to a friend. It gives away no recipe.
import ./challenge { Challenge }
import ./clues { Clues }
import ./finish { Finish }
import ./game { tiles_per_firing }

pub fn write(played: Challenge, known: [Clues]) -> Text? {
  kinship = finish.kinship_for(try clues.lowest_score(known))
  var lines: List<Text> = ["Three Buckets of Glaze, {played.noun()} no. {played.number()}"]
  for firing in clues.fired_tiles(known).chunks(tiles_per_firing) {
    lines.push(firing.map(tile => square(tile.finish, known)).join(""))
  }

  scores = in_words(known.filter_map(it => it.score()).map(score => "{score}%"))
  lines.push(match played {
    :bowl(_) => "My pot was a {kinship.name}, {scores} like the bowl."
    :set(_) => "My set was a {kinship.name}: {scores}."
  })

  lines.join("\n")
}

// As in "this, that and the other".
pub fn in_words(items: [Text]) -> Text {
  if items.size < 2 { return items.join("") }
  "{items[..items.size - 1].join(", ")} and {items[items.size - 1]}"
}

// A tile is colored by its best kinship to any of the bowls.
fn square(tile: Finish, known: [Clues]) -> Text {
  best = known.map(it => tile.likeness(it.bowl)).max() else panic("there's always a bowl")
  match finish.kinship_for(best) {
    :stranger => "⬛"
    :cousin => "🟫"
    :sister => "🟧"
    :twin => "🟨"
  }
}
