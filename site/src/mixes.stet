// The mix that was last set for each bowl. Each is saved under a key of its own, apart from the
// notebook, so one that's stale or can't be read costs no game and no other bowl's mix.
import json
import widgets/toasts
import ./desk
import ./rules/blend { Blend }
import ./rules/puzzle { BowlNumber }

// Mixes that the browser wouldn't save last as long as this page does.
var unsaved = Map<BowlNumber, Blend>()

fn key_for(bowl: BowlNumber) -> Text { "three-buckets-mix/{bowl}" }

pub fn recall(bowl: BowlNumber) -> Blend { @unsaved.get(bowl) else read(bowl) else blend.even }

fn read(bowl: BowlNumber) -> Blend? {
  json.try_decode<Blend>(try Storage.get(:unsent, key_for(bowl)))
}

pub fn remember(bowl: BowlNumber, mix: Blend) {
  // It never writes over the notebook, or a copy that's kept of it.
  claim before Storage.set(_, key, _) { not key.starts_with(desk.key) }

  if Storage.set(:unsent, key_for(bowl), json.encode(mix)) {
    _ = @unsaved.swap_remove(bowl)
    return
  }

  if @unsaved.is_empty() {
    toasts.show("This browser couldn’t save your mix.", kind: :warning)
  }

  @unsaved[bowl] = mix
}
