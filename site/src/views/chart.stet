// The mixing chart's canvas, and the key to its signs.
import browser
import ../chart/marks
import ../chart/scene { Scene }
import ../chart/slate
import ../rules/finish { Surface }
import ../studio

pub view Chart() {
  live shown = Scene { tiles: studio.tiles, load: studio.progress.load, mix: studio.mix }

  task repaint {
    restart on @shown

    await next_draw()
    canvas = document.element("canvas#chart")
    scene.draw(canvas.get_context("2d") else return, @shown)
  }

  <div class="chart">
    <canvas id="chart" width="1200" height="1120" role="img" aria-label="The mixing chart"></canvas>
    <Key/>
  </div>
}

view Key() {
  <ul class="key" aria-label="Surfaces">
    for surface in Surface.all {
      <li>
        <canvas
          width="40"
          height="40"
          aria-hidden="true"
          on.mount={draw_key(element, surface)}
        ></canvas>
        {surface.name}
      </li>
    }
  </ul>
}

fn draw_key(canvas: HTMLCanvasElement, surface: Surface) {
  pen = canvas.get_context("2d") else return
  scene.begin(pen, 20.0)
  pen.translate(10, 10)
  marks.draw_sign(pen, surface, slate.chalk)
}
