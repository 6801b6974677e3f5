import ./rules/game { Piece }
import ./rules/puzzle { Puzzle }
import ./views/pieces { PotPicture, TilePicture }

view Page() {
  <main>
    <h1>"Three Buckets of Glaze"</h1>
    for number in 1..=6 {
      sample = Puzzle.numbered(number)
      <PotPicture piece={Piece { recipe: sample.secret, finish: sample.bowl() }}/>
      <TilePicture piece={Piece { recipe: sample.secret, finish: sample.bowl() }}/>
    }
  </main>
}
