// The map that the tiles were samples of, at any heat.
import browser
import worker
import ../chart/answer
import ../chart/layout
import ../chart/terrain
import ../choice
import ../input/probe
import ../input/triangle
import ../paint/canvas
import ../potter
import ../rules/game { Piece }
import ../rules/puzzle { Puzzle }
import ../rules/recipe { BowlIndex, Heat, Recipe }
import ./heat_dial { HeatDial }

const terrain_width = 1050

// A set's bowls share a glaze and a heat, so choosing another changes only the marks.
pub view HiddenMap(bowls: [Puzzle], index: BowlIndex, pot: Piece) {
  var heat = bowls[0].secret.heat
  var painted: Heat? = none

  live reader = probe.reader(bowls[index].secret.blend)
  live shown = answer.at_heat(@heat, bowls, index, potter.tiles, pot)

  task repaint {
    restart on @heat

    (glaze, chosen) = (bowls[0].glaze, @heat)
    land = await worker.run(() => terrain.paint(glaze, chosen, terrain_width))
      else terrain.paint(glaze, chosen, terrain_width)
    await next_draw()
    canvas.show(document.element("canvas#terrain"), land)
    @painted = chosen
  }

  // The marks wait for their terrain.
  task mark {
    run while @painted == @heat
    restart on @shown

    answer.draw(document.element("canvas#answer").get_context("2d") else return, @shown)
  }

  <div class="sheet">
    <div
      class="map"
      role="application"
      aria-label="The map. The arrow keys move over it, and tell you how each blend comes out."
      tabindex="0"
      on.pointerdown={@reader.press(event)}
      on.pointermove={@reader.point(event)}
      on.pointerup={@reader.lift(event)}
      on.pointercancel={@reader.cancel(event)}
      on.pointerleave={triangle.leave()}
      on.keydown={@reader.press_key(event)}
    >
      <canvas id="terrain" role="img" aria-label="Every blend, fired at {@heat.label()}"></canvas>
      <canvas id="answer" width="1200" height="1120" aria-hidden="true"></canvas>
      if @reader.marked is some(mix) {
        (x, y) = layout.position(mix)
        <i
          class="probe"
          style.left="{x / layout.width * 100.0}%"
          style.top="{y / layout.height * 100.0}%"
        ></i>
      }
      <div class="triangle"></div>
      <p class="readout" role="status">
        if @reader.reading is some(mix) {
          {mix.label()}<br/>
          <i>{bowls[0].glaze.fire(Recipe { blend: mix, heat: @heat }).name()}</i>
        }
      </p>
    </div>
    <Key is_set={bowls.size > 1} pot_heat={pot.recipe.heat} twin_count={@shown.twins.size}/>
  </div>
  <HeatDial chosen={@heat} on.choose={@heat = value}/>
}

view Key(is_set: Bool, pot_heat: Heat, twin_count: Int) {
  <ul class="key">
    twin = if is_set { "{choice.bowl.look.surface.name} twin" } else { "twin" }
    <li>
      <b class="star">"★"</b>if is_set { "Her three blends" } else { "Her blend" }
    </li>
    <li><b class="ring"></b>"Your pot, at {pot_heat.label()}"</li>
    <li><b class="border"></b>{twin_count.with_noun(twin, "{twin}s")}</li>
    <li><b class="dot"></b>"Tiles at this heat"</li>
    <li>
      <b class="contour"></b>
      "Thin lines join blends that melt at the same heat, {terrain.contour_step.to_fixed(0)}° apart"
    </li>
  </ul>
}
