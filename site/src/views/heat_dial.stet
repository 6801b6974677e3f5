// The five heats to choose from, for a test firing, the pot or the hidden map.
import ../kiln
import ../rules/recipe { Heat }

pub view HeatDial(chosen: Heat, on.choose: Heat) {
  <fieldset class="heats" disabled={kiln.is_firing}>
    <legend class="sr-only">"Heat"</legend>
    for heat in Heat.all {
      <label class="heat-{heat.name}">
        <input
          type="radio"
          name="heat"
          aria-label={heat.label()}
          checked={chosen == heat}
          on.change={on.choose(heat)}
        />
        "{heat.celsius}°"
      </label>
    }
  </fieldset>
}
