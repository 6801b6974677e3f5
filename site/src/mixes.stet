// The mix that was last set for each bowl, single or in a set. Each is saved under a key of its
// own, apart from the games, so one that's stale or can't be read costs no game and no other mix.
import json
import widgets/toasts
import ./desk
import ./rules/blend { Blend }
import ./rules/challenge { Challenge }
import ./rules/puzzle_set
import ./rules/recipe { BowlIndex }

// A mix that the browser wouldn't save, and the one that it was to replace.
data Unsaved { mix: Blend, replaces: Blend? }

// These last as long as this page does, or until they can be saved.
var unsaved = Map<(Challenge, BowlIndex), Unsaved>()
pub live has_unsaved = not @unsaved.is_empty()

// They're tried again after each move, unless another tab has set a later mix for that bowl.
task catch_up {
  restart on desk.bowls, desk.sets, desk.has_unsaved

  @unsaved.retain(((played, index), waiting) => read(played, index) == waiting.replaces)
  for (played, index), waiting in copy @unsaved { remember(played, index, waiting.mix) }
}

fn key_for(played: Challenge, index: BowlIndex) -> Text {
  match played {
    :bowl(number) => "three-buckets-mix/{number}"
    :set(number) => "three-buckets-mix/set/{number}/{puzzle_set.surfaces[index].name}"
  }
}

pub fn recall(played: Challenge, index: BowlIndex) -> Blend {
  @unsaved.get((played, index))?.mix else read(played, index) else blend.even
}

fn read(played: Challenge, index: BowlIndex) -> Blend? {
  json.try_decode<Blend>(try Storage.get(:unsent, key_for(played, index)))
}

pub fn remember(played: Challenge, index: BowlIndex, mix: Blend) {
  // It never writes over the games, or a copy that's kept of them.
  claim before Storage.set(_, key, _) { not key.starts_with(desk.key_prefix) }

  if Storage.set(:unsent, key_for(played, index), json.encode(mix)) {
    _ = @unsaved.swap_remove((played, index))
    return
  }

  if @unsaved.is_empty() {
    toasts.show("This browser couldn’t save your mix.", kind: :warning)
  }

  @unsaved[(played, index)] = Unsaved { mix, replaces: read(played, index) }
}
