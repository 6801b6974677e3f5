// The panel for the one full pot: choosing its recipe, and then how it came out.
import icons { Icon }
import widgets/dialog
import ../rules/recipe { Recipe }
import ../studio
import ./comparison { Comparison }
import ./kiln { HeatDial }

pub view PotChoice() {
  live chosen = Recipe { blend: studio.mix, heat: studio.progress.heat }

  // An action outlasts its view, so the question has to be withdrawn if the player goes to another
  // bowl, or another tab commits the pot.
  task withdraw_question {
    on_exit(() => ask_to_fire.stop())
    await until false
  }

  action ask_to_fire() {
    skip if running

    asked = @chosen
    if await is_sure_of(asked) { studio.fire_pot(asked) }
  }

  <section class="panel" aria-label="Your pot">
    <h2>"Your pot"</h2>
    <p class="recipe">{@chosen.label()}</p>
    <p class="hint">
      if studio.tiles.first_where(tile => tile.recipe == @chosen) is some(tile) {
        "You’ve tested this recipe. The pot will be {tile.finish.name()}, "
        "a {studio.kinship_of(tile).name} to the bowl."
      } else {
        "You haven’t tested this exact recipe, so it’s a leap of faith."
      }
    </p>
    <HeatDial chosen={studio.progress.heat} on.choose={studio.set_heat(value)}/>
    <button class="primary" on.click={ask_to_fire()}>
      <Icon name={icons.flame}/>"Glaze and fire the pot"
    </button>
  </section>
}

fn is_sure_of(asked: Recipe) -> Bool {
  await dialog.confirm(
    "Fire your only pot?",
    detail: "It will be {asked.label()}.",
    accept: "Fire it",
    decline: "Not yet",
  )
}

pub view PotReport(chosen: Recipe) {
  <section class="panel" aria-label="Your pot">
    <h2>
      "Your pot"
      if studio.judged_pot is some(pot) { " is " <i>{pot.finish.name()}</i> }
    </h2>
    <p class="recipe">{chosen.label()}</p>
    if studio.judged_pot is some(pot) { <Comparison look={pot.finish}/> }
  </section>
}
