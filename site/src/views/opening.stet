// The big kiln, from the pot's firing until it's open.
import browser
import math { pi }
import ../choice
import ../desk
import ../kiln { opening_time, pot_firing_time }
import ../paint/brickwork
import ../paint/canvas
import ../potter
import ../rules/finish
import ./pieces { PotPicture, set_width }

pub view Opening() {
  task animate {
    restart on kiln.is_firing, kiln.is_opening, desk.stage

    await next_draw()
    pen = document.element("canvas#big-kiln").get_context("2d") else return
    if kiln.is_firing {
      // On a phone, the button that started this is a screen further down.
      Window.scroll_into_view("opening")
      await play(pen, pot_firing_time, part => ((part * pi).sin(), 0.0))
    }

    if kiln.is_opening {
      Window.scroll_into_view("opening")
      await play(pen, opening_time, part => (0.0, part))
    }

    draw(pen, 0.0, if desk.stage == :opened { 1.0 } else { 0.0 })
  }

  <div id="opening">
    <div class="big-kiln">
      <div class="chamber"></div>
      if choice.bowl.pot_in_doorway is some(pot) {
        if desk.is_set {
          <Pairs/>
        } else {
          <div class="pot"><PotPicture look={pot.finish} pattern={pot.recipe.pattern()}/></div>
        }
      }
      <canvas id="big-kiln" width="1200" height="960" aria-hidden="true"></canvas>
    </div>
    <div class="outcome">
      if potter.score is some(score) {
        <p class="score">
          <b>"{score}%"</b>
          if desk.is_set {
            " for the set, a {finish.kinship_for(score).name}"
          } else {
            " like the bowl"
          }
        </p>
      } else {
        <button
          class="primary"
          disabled={kiln.is_firing or kiln.is_opening}
          autofocus={not kiln.is_firing}
          on.click={kiln.open()}
        >
          "Open the kiln"
        </button>
      }
    </div>
  </div>
}

// A shelf for each of a set's pots, with her bowl beside it.
view Pairs() {
  <div class="pairs">
    for bowl in potter.targets key bowl.index {
      pot = bowl.pot_in_doorway else continue
      <div class="pair">
        <figure class="pot">
          <PotPicture look={pot.finish} pattern={pot.recipe.pattern()} width={set_width}/>
          <figcaption>
            "Yours"
            if bowl.verdict is some(verdict) { " " <b>"{verdict.score}%"</b> }
          </figcaption>
        </figure>
        <figure>
          <PotPicture look={bowl.look} pattern={bowl.pattern} width={set_width}/>
          <figcaption>"Hers"</figcaption>
        </figure>
      </div>
    }
  </div>
}

// `pose` gives the glow and how far the door is open, when a part of the time has gone.
fn play(pen: CanvasRenderingContext2D, time: Duration, pose: fn(F64) -> (F64, F64)) {
  start = await Window.next_frame()
  var part = 0.0
  while part < 1.0 {
    (glow, opened) = pose(part)
    draw(pen, glow, opened)
    part = (await Window.next_frame() - start) / F64(time.ms())
  }
}

fn draw(pen: CanvasRenderingContext2D, glow: F64, opened: F64) {
  canvas.begin(pen, brickwork.width)
  brickwork.draw(pen, glow, opened)
}
