// The bowl that the potter left, or the three of a set.
import ../desk
import ../potter
import ../rules/recipe { BowlIndex }
import ../studio
import ./pieces { PotPicture, set_width }

pub view Bowl() {
  <figure class="bowl">
    <PotPicture look={studio.bowl} pattern={studio.known.bowl_pattern}/>
    <figcaption>
      <small>"The potter’s bowl, no. {desk.current.number()}"</small>
      <h2 class="finish-name">{studio.bowl.name()}</h2>
      if studio.answer is some(answer) { <p class="secret">{answer.secret.label()}</p> }
    </figcaption>
  </figure>
}

pub view Bowls() {
  <fieldset class="bowls">
    <legend><small>"The potter’s set, no. {desk.current.number()}"</small></legend>
    for i, known in potter.known key i {
      <label>
        <input
          type="radio"
          name="bowl"
          aria-label="The {known.bowl.surface.name} bowl"
          checked={studio.bowl_index == i}
          on.change={studio.choose_bowl(BowlIndex(i))}
        />
        <PotPicture look={known.bowl} pattern={known.bowl_pattern} width={set_width}/>
        <span class="finish-name">{known.bowl.name()}</span>
        if studio.answers.get(i) is some(answer) {
          <span class="secret">
            {answer.secret.blend.label()}<br/>"at {answer.secret.heat.label()}"
          </span>
        }
      </label>
    }
    <p>"She fired all three together, at one heat."</p>
  </fieldset>
}
