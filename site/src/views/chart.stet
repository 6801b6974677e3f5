// The mixing chart's canvas, and the key to its signs.
import browser
import ../chart/marks
import ../chart/scene
import ../chart/slate
import ../cup
import ../desk
import ../input/hand
import ../input/triangle
import ../paint/canvas
import ../rules/finish { Surface }

pub view Chart() {
  task repaint {
    restart on hand.shown

    await next_draw()
    scene.draw(document.element("canvas#chart").get_context("2d") else return, hand.shown)
  }

  <div class="chart">
    <div
      class="board"
      role="application"
      aria-label="The mixing chart. The arrow keys change your mix, and Enter adds a tile of it."
      tabindex="0"
      on.pointerdown={hand.press(event)}
      on.pointermove={hand.move(event)}
      on.pointerup={hand.release(event)}
      on.pointercancel={hand.cancel()}
      on.pointerleave={triangle.leave()}
      on.keydown={hand.press_key(event)}
    >
      <canvas id="chart" width="1200" height="1120" aria-hidden="true"></canvas>
      <div class="triangle"></div>
    </div>
    if triangle.hovered is some(mix) { <p class="readout" aria-hidden="true">{mix.label()}</p> }
    <p class="sr-only" role="status">"Your mix is {cup.mix.label()}"</p>
    <Key/>
  </div>
}

view Key() {
  <ul class="key" aria-label="Key">
    for surface in Surface.all {
      <li>
        <canvas
          width="40"
          height="40"
          aria-hidden="true"
          on.mount={draw_key(element, surface)}
        ></canvas>
        {surface.name}
      </li>
    }
    <li><b class="chip"></b>"{desk.progress.heat.label()}, on top"</li>
    <li><b class="chip other"></b>"other heats, smaller"</li>
    <li><b class="ring"></b>"your mix"</li>
  </ul>
}

fn draw_key(sign: HTMLCanvasElement, surface: Surface) {
  pen = sign.get_context("2d") else return
  canvas.begin(pen, 20.0)
  pen.translate(10, 10)
  marks.draw_sign(pen, surface, slate.chalk)
}
