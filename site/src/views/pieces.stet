// How a tile or a pot is shown, wherever it appears.
import browser
import worker
import ../paint/canvas { show }
import ../paint/picture { Picture }
import ../paint/pot
import ../paint/tile
import ../rules/blend { Blend }
import ../rules/finish { Finish }
import ../rules/game { Piece }

// The blend that's written on a tile.
pub view Shares(mix: Blend) { <span class="shares">"{mix.a}·{mix.b}·{mix.c}"</span> }

pub view TilePicture(piece: Piece) {
  <canvas
    class="tile-picture"
    key={identity(piece.finish, piece.recipe.pattern())}
    role="img"
    aria-label="A {piece.finish.name()} tile"
    on.mount={show(element, await painted_tile(piece))}
  ></canvas>
}

// Each of a set's bowls is shown small.
pub const set_width = 400

// `width` is in the picture's own pixels. Twice the width on screen gives smooth edges.
pub view PotPicture(look: Finish, pattern: Int, width: Int = 760) {
  <canvas
    class="pot-picture"
    key={identity(look, pattern)}
    role="img"
    aria-label="A {look.name()} bowl"
    on.mount={show(element, await painted_pot(look, pattern, width))}
  ></canvas>
}

// A canvas is painted once, and is replaced when this changes.
fn identity(look: Finish, pattern: Int) -> Text {
  "{pattern} {look.surface.name} {look.hue} {look.depth} {look.melt}"
}

// Painting takes a while, so it's done on another core if there's one to be had.
fn painted_tile(piece: Piece) -> Picture {
  await worker.run(() => tile.paint(piece)) else tile.paint(piece)
}

fn painted_pot(look: Finish, pattern: Int, width: Int) -> Picture {
  await worker.run(() => pot.paint(look, pattern, width)) else pot.paint(look, pattern, width)
}
