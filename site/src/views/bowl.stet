// The bowl that the potter left, or the three of a set.
import ../choice
import ../desk
import ../potter
import ./pieces { PotPicture, set_width }

pub view Bowl() {
  live bowl = choice.bowl

  <figure class="bowl">
    <PotPicture look={@bowl.look} pattern={@bowl.pattern}/>
    <figcaption>
      <small>"The potter’s bowl, no. {desk.current.number()}"</small>
      <h2 class="finish-name">{@bowl.look.name()}</h2>
      if @bowl.verdict is some(verdict) { <p class="secret">{verdict.her_recipe.label()}</p> }
    </figcaption>
  </figure>
}

pub view Bowls() {
  <fieldset class="bowls">
    <legend><small>"The potter’s set, no. {desk.current.number()}"</small></legend>
    for bowl in potter.targets key bowl.index {
      <label>
        <input
          type="radio"
          name="bowl"
          aria-label="The {bowl.look.surface.name} bowl"
          checked={choice.is_chosen(bowl)}
          on.change={choice.choose(bowl)}
        />
        <PotPicture look={bowl.look} pattern={bowl.pattern} width={set_width}/>
        <span class="finish-name">{bowl.look.name()}</span>
        if bowl.verdict is some(verdict) {
          <span class="secret">
            {verdict.her_recipe.blend.label()}<br/>"at {verdict.her_recipe.heat.label()}"
          </span>
        }
      </label>
    }
    <p>"She fired all three together, at one heat."</p>
  </fieldset>
}
