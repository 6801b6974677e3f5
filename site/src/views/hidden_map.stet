// The map that the tiles were samples of, at any heat.
import browser
import worker
import ../chart/answer { Answer }
import ../chart/terrain
import ../hand
import ../rules/game { Piece }
import ../rules/puzzle { Puzzle }
import ../rules/recipe { Recipe }
import ../studio
import ./kiln { HeatDial }
import ./pieces

const terrain_width = 1050

pub view HiddenMap(mystery: Puzzle, pot: Piece) {
  var heat = mystery.secret.heat
  live shown = Answer {
    twins: mystery.twins_at(@heat),
    tiles: studio.tiles.filter(tile => tile.recipe.heat == @heat),
    secret: mystery.secret.blend,
    pot: pot.recipe.blend,
  }

  task repaint {
    restart on @heat

    (glaze, chosen) = (mystery.glaze, @heat)
    land = await worker.run(() => terrain.paint(glaze, chosen, terrain_width))
      else terrain.paint(glaze, chosen, terrain_width)
    await next_draw()
    pieces.show(document.element("canvas#terrain"), land)
    answer.draw(document.element("canvas#answer").get_context("2d") else return, @shown)
  }

  <div
    class="map"
    on.pointerdown={hand.move(event)}
    on.pointermove={hand.move(event)}
    on.pointerleave={hand.leave()}
  >
    <canvas id="terrain" role="img" aria-label="Every blend, fired at {@heat.label()}"></canvas>
    <canvas id="answer" width="1200" height="1120" aria-hidden="true"></canvas>
    <ul class="key">
      <li><b class="star">"★"</b>"Her blend"</li>
      <li><b class="ring"></b>"Your pot"</li>
      <li><b class="border"></b>{@shown.twins.size.with_noun("twin", "twins")}</li>
    </ul>
    if hand.hovered is some(mix) {
      <p class="readout">
        {mix.label()}<br/>
        <i>{mystery.glaze.fire(Recipe { blend: mix, heat: @heat }).name()}</i>
      </p>
    }
  </div>
  <HeatDial chosen={@heat} on.choose={@heat = value}/>
}
