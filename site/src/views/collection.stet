// Every bowl that the player has started, with the pots that came of them.
import widgets/dialog
import ../desk
import ../potter
import ../rules/finish
import ../rules/game { Game, firing_count }
import ../rules/puzzle { BowlNumber }
import ./pieces { PotPicture }

const picture_width = 320

pub view Collection(on.close) {
  live numbers = desk.book.games.keys().sorted()

  <dialog.Dialog aria-label="Your pots" on.close={on.close()}>
    <h2>"Your pots"</h2>
    if @numbers.is_empty() {
      <p>"The shelf is bare. Each bowl that you start on will be kept here, and then your pot."</p>
    } else {
      <ul>
        for number in @numbers {
          <li>
            <a href={desk.address_of(:bowl(number))} on.click={on.close()}>
              <Entry number={number} played={desk.book.game_for(number)}/>
            </a>
          </li>
        }
      </ul>
    }
    <footer><button on.click={on.close()}>"Close"</button></footer>
  </dialog.Dialog>
}

view Entry(number: BowlNumber, played: Game) {
  live known = potter.known_about(:bowl(number))[0]

  if @known.pot is some(pot) {
    likeness = pot.finish.likeness(@known.bowl)
    <PotPicture look={pot.finish} pattern={pot.recipe.pattern()} width={picture_width}/>
    <b>"No. {number}"</b>
    <small>"A {finish.kinship_for(likeness).name}, {likeness}%"</small>
  } else {
    <div class="unfinished">
      <PotPicture look={@known.bowl} pattern={@known.bowl_pattern} width={picture_width}/>
    </div>
    <b>"No. {number}"</b>
    <small>
      if played.stage() == :sealed {
        "In the kiln"
      } else {
        "{played.firings.size} of {firing_count} firings"
      }
    </small>
  }
}
