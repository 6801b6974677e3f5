// One fired tile, held up to the bowl.
import ../choice
import ../desk
import ../kiln
import ../potter
import ../rules/game { Piece }
import ../studio
import ./comparison { Comparison, Dots }
import ./pieces { TilePicture }

pub view Inspector(tile: Piece) {
  live kinship = choice.kinship_of(tile)

  <section class="inspector panel" aria-label="The tile in your hand">
    <header>
      <TilePicture piece={tile}/>
      <div>
        <h2 class="finish-name">{tile.finish.name()}</h2>
        <p class="recipe">{tile.recipe.label()}</p>
        <p class="kinship">
          "A {@kinship.name} to {choice.bowl.name}, at "
          <b>"{choice.likeness_of(tile)}%"</b> " "
          <Dots kinship={@kinship}/>
        </p>
        if desk.progress.pot is none {
          <button class="small" disabled={kiln.is_firing} on.click={studio.use_recipe(tile.recipe)}>
            "Use this recipe"
          </button>
        }
      </div>
    </header>
    if desk.is_set {
      <ul class="likenesses" aria-label="Its likeness to each bowl">
        for bowl in potter.targets key bowl.index {
          <li class.chosen={choice.is_chosen(bowl)}>
            "{bowl.look.surface.name} " <b>"{tile.finish.likeness(bowl.look)}%"</b>
          </li>
        }
      </ul>
    }
    <Comparison look={tile.finish}/>
  </section>
}

pub view Story() {
  <section class="story panel">
    <p>
      if desk.is_set {
        "The potter is gone. She left these bowls, and three buckets of glaze with no labels. Each "
        "bowl has its own blend of them. Choose one to work on."
      } else {
        "The potter is gone. She left this bowl, and three buckets of glaze with no labels. Some "
        "blend of them made it, at some heat."
      }
    </p>
    <p>
      "You have clay for "
      <b>"four firings of six test tiles"</b>
      ", and then for "
      if desk.is_set {
        <b>"three pots"</b>
        ". Make a twin of each bowl."
      } else {
        <b>"one pot"</b>
        ". Make it the bowl’s twin."
      }
    </p>
  </section>
}
