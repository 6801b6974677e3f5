// A finished game in a few lines, to send to a friend. It gives away no recipe.
import ./clues { Clues }
import ./finish { Finish }
import ./game { tiles_per_firing }
import ./puzzle { BowlNumber }

pub fn write(number: BowlNumber, known: Clues) -> Text? {
  likeness = (try known.pot).finish.likeness(known.bowl)
  var lines: List<Text> = ["Three Buckets of Glaze, bowl no. {number}"]
  for firing in known.tiles.chunks(tiles_per_firing) {
    lines.push(firing.map(tile => square(tile.finish, known.bowl)).join(""))
  }

  lines.push("My pot was a {finish.kinship_for(likeness).name}, {likeness}% like the bowl.")
  lines.join("\n")
}

fn square(tile: Finish, bowl: Finish) -> Text {
  match finish.kinship_for(tile.likeness(bowl)) {
    :stranger => "⬛"
    :cousin => "🟫"
    :sister => "🟧"
    :twin => "🟨"
  }
}
