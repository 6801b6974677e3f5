// One fired tile, held up to the bowl.
import ../rules/game { Piece }
import ../studio
import ./comparison { Comparison, Dots }
import ./pieces { TilePicture }

pub view Inspector(tile: Piece) {
  live kinship = studio.kinship_of(tile)

  <section class="inspector panel" aria-label="The tile in your hand">
    <header>
      <TilePicture piece={tile}/>
      <div>
        <h2 class="finish-name">{tile.finish.name()}</h2>
        <p class="recipe">{tile.recipe.label()}</p>
        <p class="kinship">
          "A {@kinship.name} to the bowl, at " <b>"{studio.likeness_of(tile)}%"</b> " "
          <Dots kinship={@kinship}/>
        </p>
        if studio.progress.pot is none {
          <button
            class="small"
            disabled={studio.is_firing}
            on.click={studio.use_recipe(tile.recipe)}
          >
            "Use this recipe"
          </button>
        }
      </div>
    </header>
    <Comparison look={tile.finish}/>
  </section>
}

pub view Story() {
  <section class="story panel">
    <p>
      "The potter is gone. She left this bowl, and three buckets of glaze with no labels. Some blend "
      "of them made it, at some heat."
    </p>
    <p>
      "You have clay for "
      <b>"four firings of six test tiles"</b>
      ", and then for "
      <b>"one pot"</b>
      ". Make it the bowl’s twin."
    </p>
  </section>
}
