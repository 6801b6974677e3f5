// The fired tiles, with a shelf for each firing.
import ../choice
import ../desk
import ../rules/game { Piece, firing_count, tiles_per_firing }
import ../rules/recipe { Heat }
import ../shelves
import ./comparison { Dots }
import ./pieces { Shares, TilePicture }

pub view Rack() {
  <section class="rack" aria-label="Fired tiles">
    for index in 0..firing_count {
      if shelves.by_firing.get(index) is some(tiles) {
        <Shelf tiles={tiles} heat={desk.progress.firings[index].heat} firing_number={index + 1}/>
      } else {
        <div class="shelf unused">
          <h3>"Firing {index + 1}"</h3>
          <ol aria-hidden="true">
            for _ in 0..tiles_per_firing { <li></li> }
          </ol>
        </div>
      }
    }
  </section>
}

view Shelf(tiles: [Piece], heat: Heat, firing_number: Int) {
  <div class="shelf">
    <h3>"Firing {firing_number} " <span class="heat-{heat.name}">{heat.label()}</span></h3>
    <ol>
      for i, tile in tiles key i { <li><FiredTile tile={tile}/></li> }
    </ol>
  </div>
}

view FiredTile(tile: Piece) {
  live kinship = choice.kinship_of(tile)

  <button
    class="plain fired-tile"
    aria-label="{tile.recipe.label()}: {tile.finish.name()}, a {@kinship.name}"
    aria-pressed={shelves.tile_in_hand == tile}
    on.click={shelves.pick_up(tile.recipe)}
  >
    <TilePicture piece={tile}/>
    <span class="stamp"><Dots kinship={@kinship}/></span>
    <Shares mix={tile.recipe.blend}/>
  </button>
}
