// The two ways to fill a canvas: with a pen, or with a picture that's ready.
import browser
import ./picture { Picture }

// Wipes a canvas, and makes it `width` units across.
pub fn begin(pen: CanvasRenderingContext2D, width: F64) {
  pen.reset()
  scale = F64(pen.canvas.width) / width
  pen.scale(scale, scale)
  pen.text_align = :center
  pen.text_baseline = :middle
}

pub fn show(target: HTMLCanvasElement, picture: Picture) {
  target.width = picture.width
  target.height = picture.height
  pen = target.get_context("2d") else return
  pixels = ImageData(Uint8ClampedArray(picture.bytes), picture.width, sh: picture.height)
  pen.put_image_data(pixels, 0, 0)
}
