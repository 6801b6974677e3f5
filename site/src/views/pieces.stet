// Canvases that show fired pieces.
import browser
import ../paint/picture { Picture }
import ../paint/tile
import ../rules/game { Piece }

pub view TilePicture(piece: Piece) {
  <canvas
    class="tile-picture"
    key={piece.recipe.label() + piece.finish.name()}
    role="img"
    aria-label="A {piece.finish.name()} tile"
    on.mount={show(element, tile.paint(piece))}
  ></canvas>
}

pub fn show(canvas: HTMLCanvasElement, picture: Picture) {
  canvas.width = picture.width
  canvas.height = picture.height
  pen = canvas.get_context("2d") else return
  pen.put_image_data(
    ImageData(Uint8ClampedArray(picture.bytes), picture.width, sh: picture.height),
    0,
    0,
  )
}
