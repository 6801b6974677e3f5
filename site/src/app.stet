import ./rules/game { Piece }
import ./rules/puzzle { Puzzle }
import ./views/pieces { TilePicture }

view Page() {
  <main>
    <h1>"Three Buckets of Glaze"</h1>
    for number in 1..=24 {
      sample = Puzzle.numbered(number)
      <TilePicture piece={Piece { recipe: sample.secret, finish: sample.bowl() }}/>
    }
  </main>
}
