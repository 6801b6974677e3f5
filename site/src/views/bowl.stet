// The bowl that the potter left.
import ../desk
import ../potter
import ../studio
import ./pieces { PotPicture }

pub view Bowl() {
  <figure class="bowl">
    <PotPicture look={studio.bowl} pattern={potter.known.bowl_pattern}/>
    <figcaption>
      <small>"The potter’s bowl, no. {desk.number}"</small>
      <h2 class="finish-name">{studio.bowl.name()}</h2>
      if studio.answer is some(answer) { <p class="secret">{answer.secret.label()}</p> }
    </figcaption>
  </figure>
}
