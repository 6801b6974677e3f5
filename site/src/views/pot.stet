// The panel for the one full pot, or a set's three: choosing the recipe, and then how it came out.
import icons { Icon }
import widgets/dialog
import ../choice
import ../cup
import ../desk
import ../kiln
import ../potter
import ../rules/finish
import ../rules/recipe { Pots, Recipe }
import ../rules/target { Target }
import ../studio
import ./comparison { Comparison }
import ./heat_dial { HeatDial }

pub view PotChoice() {
  live chosen = Recipe { blend: cup.mix, heat: desk.progress.heat }

  // An action outlasts its view, so the question has to be withdrawn if the player goes to another
  // bowl, or another tab commits the pot.
  task withdraw_question {
    on_exit(() => ask_to_fire.stop())
    await until false
  }

  action ask_to_fire() {
    skip if running

    if desk.is_set {
      asked = cup.pots
      if await is_sure_of_set(asked) { kiln.fire_pots(:commit_set(asked)) }
    } else {
      asked = @chosen
      if await is_sure_of(asked) { kiln.fire_pots(:commit_pot(asked)) }
    }
  }

  <section class="panel" aria-label={desk.current.pots_title()}>
    <h2>{desk.current.pots_title()}</h2>
    if desk.is_set {
      for bowl in potter.targets key bowl.index {
        mixed = cup.pots.recipe(bowl.index)
        <SetPot bowl={bowl} recipe={mixed}>
          <Hint recipe={mixed} bowl={bowl}/>
        </SetPot>
      }
    } else {
      <p class="recipe">{@chosen.label()}</p>
      <Hint recipe={@chosen} bowl={choice.bowl}/>
    }
    <HeatDial chosen={desk.progress.heat} on.choose={studio.set_heat(value)}/>
    <button class="primary" on.click={ask_to_fire()}>
      <Icon name={icons.flame}/>
      if desk.is_set { "Glaze and fire the pots" } else { "Glaze and fire the pot" }
    </button>
  </section>
}

view Hint(recipe: Recipe, bowl: Target) {
  <p class="hint">
    if potter.tiles.first_where(tile => tile.recipe == recipe) is some(tile) {
      "You’ve tested this recipe. The pot will be {tile.finish.name()}, "
      "a {finish.kinship_for(tile.finish.likeness(bowl.look)).name} to {bowl.name}."
    } else {
      "You haven’t tested this exact recipe, so it’s a leap of faith."
    }
  </p>
}

view SetPot(bowl: Target, recipe: Recipe, children: view()) {
  <div class="set-pot" class.chosen={choice.is_chosen(bowl)}>
    <h3>"For {bowl.name}"</h3>
    <p class="recipe">{recipe.label()}</p>
    children()
  </div>
}

fn is_sure_of(asked: Recipe) -> Bool {
  await dialog.confirm(
    "Fire your only pot?",
    detail: "It will be {asked.label()}.",
    accept: "Fire it",
    decline: "Not yet",
  )
}

fn is_sure_of_set(asked: Pots) -> Bool {
  [glossy, runny, crystalline] = asked.blends
  await dialog.confirm(
    "Fire all three pots?",
    detail: "They will be fired together at {asked.heat.label()}:\n"
      + "{glossy.label()} for the glossy bowl,\n"
      + "{runny.label()} for the runny bowl and\n"
      + "{crystalline.label()} for the crystalline bowl.",
    accept: "Fire them",
    decline: "Not yet",
  )
}

pub view PotReport(chosen: Recipe) {
  <section class="panel" aria-label="Your pot">
    <h2>
      "Your pot"
      if choice.bowl.verdict is some(verdict) { " is " <i>{verdict.pot.finish.name()}</i> }
    </h2>
    <p class="recipe">{chosen.label()}</p>
    if choice.bowl.verdict is some(verdict) { <Comparison look={verdict.pot.finish}/> }
  </section>
}

pub view SetReport() {
  <section class="panel" aria-label={desk.current.pots_title()}>
    <h2>{desk.current.pots_title()}</h2>
    for bowl in potter.targets key bowl.index {
      committed = desk.game_for(desk.current, bowl.index).pot else continue
      <SetPot bowl={bowl} recipe={committed}>
        if bowl.verdict is some(verdict) {
          (look, score) = (verdict.pot.finish, verdict.score)
          <p class="result">
            "It’s " <i>{look.name()}</i> ", a {finish.kinship_for(score).name} at "
            <b>"{score}%"</b>
          </p>
          if choice.is_chosen(bowl) { <Comparison look={look}/> }
        }
      </SetPot>
    }
  </section>
}
