// The mix that was last set for each bowl, single or in a set. Each is saved under a key of its
// own, apart from the games, so one that's stale or can't be read costs no game and no other mix.
import json
import widgets/toasts
import ./desk
import ./rules/blend { Blend }
import ./rules/challenge { Challenge }
import ./rules/puzzle_set
import ./rules/recipe { Place }

// A mix that the browser wouldn't save, and the one that it was to replace.
data Unsaved { mix: Blend, replaces: Blend? }

// These last as long as this page does, or until they can be saved.
var unsaved = Map<(Challenge, Place), Unsaved>()
pub live has_unsaved = not @unsaved.is_empty()

// They're tried again after each move, unless another tab has set a later mix for that bowl.
task catch_up {
  restart on desk.bowls, desk.sets, desk.has_unsaved

  @unsaved.retain(((played, place), waiting) => read(played, place) == waiting.replaces)
  for (played, place), waiting in copy @unsaved { remember(played, place, waiting.mix) }
}

fn key_for(played: Challenge, place: Place) -> Text {
  match played {
    :bowl(number) => "three-buckets-mix/{number}"
    :set(number) => "three-buckets-mix/set/{number}/{puzzle_set.surfaces[place].name}"
  }
}

pub fn recall(played: Challenge, place: Place) -> Blend {
  @unsaved.get((played, place))?.mix else read(played, place) else blend.even
}

fn read(played: Challenge, place: Place) -> Blend? {
  json.try_decode<Blend>(try Storage.get(:unsent, key_for(played, place)))
}

pub fn remember(played: Challenge, place: Place, mix: Blend) {
  // It never writes over the games, or a copy that's kept of them.
  claim before Storage.set(_, key, _) { not key.starts_with(desk.key_prefix) }

  if Storage.set(:unsent, key_for(played, place), json.encode(mix)) {
    _ = @unsaved.swap_remove((played, place))
    return
  }

  if @unsaved.is_empty() {
    toasts.show("This browser couldn’t save your mix.", kind: :warning)
  }

  @unsaved[(played, place)] = Unsaved { mix, replaces: read(played, place) }
}
