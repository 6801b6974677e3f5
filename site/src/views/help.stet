// How to play.
import widgets/dialog
import ../rules/blend
import ../rules/finish { Finish, Kinship, Surface }
import ../rules/game { Piece }
import ../rules/puzzle { twin_reach }
import ../rules/recipe { Recipe }
import ./comparison { Dots }
import ./pieces { TilePicture }

pub view Help(on.close) {
  <dialog.Dialog aria-label="How to play" on.close={on.close()}>
    <h2 tabindex="-1" autofocus>"How to play"</h2>
    <ol>
      <li>
        <b>"Pick six blends on the triangle."</b>
        " The nearer a corner, the more of that bucket. Drag a tile to move it. Undo takes back"
        " your last change to the tiles or the heat, and then the one before, but never a firing."
      </li>
      <li>
        <b>"Choose a heat, and fire."</b>
        " Bands of color cross the chart one way, and run from pale to deep the other way. Some"
        " blends lie in valleys, and melt much sooner than the rest."
      </li>
      <li>
        <b>"After four firings, glaze your one pot."</b>
        " A recipe always comes out the same, so you can trust your tiles."
      </li>
    </ol>
    <ul class="surfaces">
      for surface in Surface.all {
        <li>
          <TilePicture piece={sample(surface)}/><b>{surface.name}</b><small>{cause(surface)}</small>
        </li>
      }
    </ul>
    <p>
      "A piece is only as like the bowl as its worst feature. Get every gauge between its two marks,"
      " with the right surface, and you have a twin. At the potter’s heat, you can be"
      " {twin_reach} points out on each bucket and still make one."
    </p>
    <ul class="kinships">
      for kinship in [Kinship.cousin, Kinship.sister, Kinship.twin] {
        <li><Dots kinship={kinship}/>" {kinship.name}, from {kinship.least}%"</li>
      }
    </ul>
    <h3>"Sets"</h3>
    <p>
      "In a set, the same 24 tiles have to find three bowls: a glossy, a runny and a crystalline one,"
      " which she fired together at one heat. Choose a bowl to bring up its own mix, and to hold the"
      " tiles up to it. After four firings, the three mixes are your three pots, fired at one heat."
      " Each is scored against its own bowl, and the set gets the lowest score."
    </p>
    <footer><button class="primary" on.click={on.close()}>"To the buckets"</button></footer>
  </dialog.Dialog>
}

table cause(surface: Surface) -> Str {
  :chalky      => "Too cool to melt"
  :glossy      => "Melted, and stayed put"
  :runny       => "Melted far enough to slide"
  :crystalline => "Well melted, in a few pockets of the chart"
}

fn sample(surface: Surface) -> Piece {
  melt = match surface {
    :chalky => -20
    :glossy => 45
    :runny => 130
    :crystalline => 80
  }

  Piece {
    recipe: Recipe { blend: blend.even, heat: :high },
    finish: Finish { surface, hue: 250, depth: 62, melt },
  }
}
