// The mixing cup. This tab keeps its own mix for each bowl, whatever another tab sets, and
// mixes.stet saves them.
import ./choice
import ./desk
import ./mixes
import ./potter
import ./rules/blend { Blend }
import ./rules/recipe { Pots }

var settled = [blend.even; 3]
var dragged: Blend? = none

// The chosen bowl's mix. It follows a drag, which only counts once it's let go.
pub live mix: Blend = @dragged else @settled[choice.index]

// A set's three mixes, at the chosen heat.
pub live pots = Pots { blends: all_mixes(), heat: desk.progress.heat }

fn all_mixes() -> [Blend; 3] {
  var blends = @settled
  blends[choice.index] = @mix
  blends
}

task take_up_mixes {
  restart on desk.current

  for bowl in potter.targets {
    @settled[bowl.index] = mixes.recall(desk.current, bowl.index)
  }
}

// A drag mustn't end up in another bowl's mix.
task call_off_drag {
  restart on desk.current, choice.index

  cancel_drag()
}

pub fn set_mix(chosen: Blend) {
  // Setting the mix is no move, so it changes no game.
  claim never uses Storage.set except [mixes.remember]

  @settled[choice.index] = chosen
  @dragged = none
  mixes.remember(desk.current, choice.index, chosen)
}

pub fn drag_mix(to: Blend) { @dragged = to }

pub fn drop_mix() {
  if @dragged is some(chosen) { set_mix(chosen) }
}

pub fn cancel_drag() {
  claim never uses Storage.set

  @dragged = none
}
