// The map that the tiles were samples of, at any heat.
import browser
import worker
import ../chart/answer
import ../chart/layout
import ../chart/terrain
import ../choice
import ../cup
import ../hand
import ../paint/canvas
import ../potter
import ../rules/blend { Blend }
import ../rules/game { Piece }
import ../rules/puzzle { Puzzle }
import ../rules/recipe { Heat, BowlIndex, Recipe }
import ./heat_dial { HeatDial }

const terrain_width = 1050

// A set's bowls share a glaze and a heat, so choosing another changes only the marks.
pub view HiddenMap(bowls: [Puzzle], index: BowlIndex, pot: Piece) {
  var heat = bowls[0].secret.heat
  var painted: Heat? = none

  // The blend that a finger or the arrow keys have reached. It's read out until a mouse takes over.
  var probed: Blend? = none

  // The finger that came down in the triangle, until it lifts. Any other may be scrolling.
  var finger: Int? = none
  live read_out: Blend? = if @probed is none { hand.hovered } else { @probed }
  live shown = answer.at_heat(@heat, bowls, index, potter.tiles, pot)

  task repaint {
    restart on @heat

    (glaze, chosen) = (bowls[0].glaze, @heat)
    land = await worker.run(() => terrain.paint(glaze, chosen, terrain_width))
      else terrain.paint(glaze, chosen, terrain_width)
    await next_draw()
    canvas.show(document.element("canvas#terrain"), land)
    @painted = chosen
  }

  // The marks wait for their terrain.
  task mark {
    run while @painted == @heat
    restart on @shown

    answer.draw(document.element("canvas#answer").get_context("2d") else return, @shown)
  }

  fn press(event: PointerEvent) {
    is_in_triangle = hand.blend_under(event) is not none
    if (event.touch or event.pen) and is_in_triangle and @finger is none { @finger = event.id }
    point(event)
  }

  fn point(event: PointerEvent) {
    // Reading the map changes no mix and no game.
    claim never uses Storage.set
    claim cup.drag_mix never called

    if @finger == event.id {
      if hand.blend_under(event) is some(mix) { @probed = mix }
    } else if not event.touch {
      @probed = none
      hand.hover(event)
    }
  }

  // A tap beside the triangle puts the reading away. A swipe there is canceled, and never lifts.
  fn lift(event: PointerEvent) {
    if @finger == event.id {
      @finger = none
    } else if @finger is none and hand.blend_under(event) is none {
      @probed = none
    }
  }

  fn press_key(event: KeyEvent) {
    from = @read_out else bowls[index].secret.blend
    if hand.follow_arrow(event, from) is some(next) { @probed = next }
  }

  <div class="sheet">
    <div
      class="map"
      role="application"
      aria-label="The map. The arrow keys move over it, and tell you how each blend comes out."
      tabindex="0"
      on.pointerdown={press(event)}
      on.pointermove={point(event)}
      on.pointerup={lift(event)}
      on.pointercancel={if @finger == event.id { @finger = none }}
      on.pointerleave={hand.leave()}
      on.keydown={press_key(event)}
    >
      <canvas id="terrain" role="img" aria-label="Every blend, fired at {@heat.label()}"></canvas>
      <canvas id="answer" width="1200" height="1120" aria-hidden="true"></canvas>
      if @probed is some(mix) {
        (x, y) = layout.position(mix)
        <i
          class="probe"
          style.left="{x / layout.width * 100.0}%"
          style.top="{y / layout.height * 100.0}%"
        ></i>
      }
      <div class="triangle"></div>
      <p class="readout" role="status">
        if @read_out is some(mix) {
          {mix.label()}<br/>
          <i>{bowls[0].glaze.fire(Recipe { blend: mix, heat: @heat }).name()}</i>
        }
      </p>
    </div>
    <ul class="key">
      twin = if bowls.size > 1 { "{choice.bowl.look.surface.name} twin" } else { "twin" }
      <li>
        <b class="star">"★"</b>if bowls.size > 1 { "Her three blends" } else { "Her blend" }
      </li>
      <li><b class="ring"></b>"Your pot, at {pot.recipe.heat.label()}"</li>
      <li><b class="border"></b>{@shown.twins.size.with_noun(twin, "{twin}s")}</li>
      <li><b class="dot"></b>"Tiles at this heat"</li>
      <li>
        <b class="contour"></b>
        "Thin lines join blends that melt at the same heat, {terrain.contour_step.to_fixed(0)}° apart"
      </li>
    </ul>
  </div>
  <HeatDial chosen={@heat} on.choose={@heat = value}/>
}
