// Every bowl and set that the player has started, with the pots that came of them.
import widgets/dialog
import ../desk
import ../potter
import ../rules/challenge { Challenge }
import ../rules/clues
import ../rules/finish
import ../rules/game { firing_count }
import ./pieces { PotPicture }

pub view Collection(on.close) {
  live bowls = desk.bowls.games.keys().sorted().map(number => Challenge.bowl(number))
  live sets = desk.sets.games.keys().sorted().map(number => Challenge.set(number))

  <dialog.Dialog aria-label="Your pots" on.close={on.close()}>
    <h2>"Your pots"</h2>
    if @bowls.is_empty() and @sets.is_empty() {
      <p>"The shelf is bare. Each bowl that you start on will be kept here, and then your pot."</p>
    }
    if not @bowls.is_empty() {
      <h3>"Single bowls"</h3>
      <ul>
        for started in @bowls key started.number() {
          <Entry started={started} picture_width={320} on.open={on.close()}/>
        }
      </ul>
    }
    if not @sets.is_empty() {
      <h3>"Sets"</h3>
      <ul class="sets">
        for started in @sets key started.number() {
          <Entry started={started} picture_width={200} on.open={on.close()}/>
        }
      </ul>
    }
    <footer><button on.click={on.close()}>"Close"</button></footer>
  </dialog.Dialog>
}

view Entry(started: Challenge, picture_width: Int, on.open) {
  live known = potter.known_about(started)
  live played = desk.progress_of(started)

  <li>
    <a href={desk.address_of(started)} on.click={on.open()}>
      <div class="pictures" class.unfinished={not @played.is_opened}>
        for i, each_bowl in @known key i {
          if each_bowl.pot is some(pot) {
            <PotPicture look={pot.finish} pattern={pot.recipe.pattern()} width={picture_width}/>
          } else {
            <PotPicture
              look={each_bowl.bowl}
              pattern={each_bowl.bowl_pattern}
              width={picture_width}
            />
          }
        }
      </div>
      <b>
        if started is :set(_) { "Set no. " } else { "No. " } "{started.number()}"
      </b>
      <small>
        if clues.lowest_score(@known) is some(score) {
          "A {finish.kinship_for(score).name}, {score}%"
        } else if @played.stage() == :sealed {
          "In the kiln"
        } else {
          "{@played.firings.size} of {firing_count} firings"
        }
      </small>
    </a>
  </li>
}
