// A test firing's panel: the tiles that are loaded, the heat, and the button that fires them.
import icons { Icon }
import ../cup
import ../desk
import ../kiln
import ../rules/blend { Blend }
import ../rules/game { firing_count, tiles_per_firing }
import ../studio
import ./heat_dial { HeatDial }
import ./pieces { Shares }

pub view TestFiring() {
  live load = desk.progress.load
  live missing = tiles_per_firing - @load.size

  <section class="panel" class.hot={kiln.is_firing} aria-label="The kiln" tabindex="-1">
    <header>
      <h2>"Firing {desk.progress.firings.size + 1} of {firing_count}"</h2>
      <button class="small" disabled={not studio.can_undo} on.click={studio.undo()}>
        <Icon name={icons.undo_2}/>"Undo"
      </button>
    </header>
    <ol class="load">
      for slot in 1..=tiles_per_firing {
        <li>
          // With the key, a tile that slides in is a new button, so Stet keeps the rest of a double
          // click from it.
          if @load.get(slot - 1) is some(mix) { <RawTile key={mix} mix={mix} slot={slot}/> }
        </li>
      }
    </ol>
    <div class="pair">
      <button disabled={@missing == 0 or @load.has(cup.mix)} on.click={studio.add_tile(cup.mix)}>
        <Icon name={icons.plus}/>"Add this mix"
      </button>
      <button disabled={@missing == 0} on.click={studio.fill_load()}>
        <Icon name={icons.circle_dot_dashed}/>"Fill around it"
      </button>
    </div>
    <HeatDial chosen={desk.progress.heat} on.choose={studio.set_heat(value)}/>
    <button class="primary" disabled={@missing > 0 or kiln.is_firing} on.click={kiln.fire_load()}>
      <Icon name={icons.flame}/>
      if kiln.is_firing {
        "Firing…"
      } else if @missing > 0 {
        "Load {@missing.with_noun("more tile", "more tiles")}"
      } else {
        "Fire at {desk.progress.heat.label()}"
      }
    </button>
  </section>
}

view RawTile(mix: Blend, slot: Int) {
  var has_settled = false

  // A click that comes a second after another counts, even on a system that calls that a double.
  task settle {
    await sleep(900ms)
    @has_settled = true
  }

  // The focus goes to the tile that takes this one's slot.
  fn remove() {
    studio.remove_tile(mix)
    if slot <= desk.progress.load.size { Window.focus("raw-tile-{slot}") }
  }

  <button
    id="raw-tile-{slot}"
    class="plain raw-tile"
    aria-label="Remove tile {slot}, {mix.label()}"
    data-allow-double-press={if @has_settled { some("") } else { none }}
    disabled={kiln.is_firing}
    on.click={remove()}
  >
    <b>"{slot}"</b>
    <Shares mix={mix}/>
    <Icon name={icons.x}/>
  </button>
}
