// The bowl that the potter left.
import ../desk
import ../studio
import ./pieces { PotPicture }

pub view Bowl() {
  <figure class="bowl">
    <PotPicture piece={studio.bowl}/>
    <figcaption>
      <small>"The potter’s bowl, no. {desk.number}"</small>
      <h2 class="finish-name">{studio.bowl.finish.name()}</h2>
      if studio.judged_pot is not none { <p class="secret">{studio.bowl.recipe.label()}</p> }
    </figcaption>
  </figure>
}
