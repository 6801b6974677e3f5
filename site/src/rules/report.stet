// A finished game in a few lines, to send to a friend. It gives away no recipe.
import ./finish { Finish }
import ./game { Game }
import ./puzzle { BowlNumber, Puzzle }

pub fn write(number: BowlNumber, played: Game) -> Text? {
  mystery = Puzzle.numbered(number)
  bowl = mystery.bowl()
  likeness = (try played.finished_pot(mystery.glaze)).finish.likeness(bowl)
  var lines: List<Text> = ["Three Buckets of Glaze, bowl no. {number}"]
  for firing in played.firings {
    lines.push(firing.tiles(mystery.glaze).map(tile => square(tile.finish, bowl)).join(""))
  }

  lines.push("My pot was a {finish.kinship_for(likeness).name}, {likeness}% like the bowl.")
  lines.join("\n")
}

fn square(tile: Finish, bowl: Finish) -> Text {
  match finish.kinship_for(tile.likeness(bowl)) {
    :stranger => "⬛"
    :cousin => "🟫"
    :sister => "🟧"
    :twin => "🟨"
  }
}
