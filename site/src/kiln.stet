// The three things that take the kiln time: a test firing, the pots' firing, and opening the door.
import widgets/toasts
import ./desk
import ./rules/move { Move }
import ./shelves

const test_firing_time = 1.5s
pub const pot_firing_time = 3s
pub const opening_time = 2.6s

pub live is_firing = fire_load.running or fire_pots.running
pub live is_opening = open.running

// A firing that's under way mustn't end up in the next game.
task call_off {
  restart on desk.current

  fire_load.stop()
  fire_pots.stop()
  open.stop()
}

// The move is made when the time is up, so leaving or reloading before then calls the firing off.
pub action fire_load() {
  skip if running

  shown = desk.progress.next_firing()
  await sleep(test_firing_time)
  desk.play(:fire_load(shown))
  shelves.put_down()
  if not desk.progress.firings.has(shown) {
    toasts.show("Another tab changed the tiles or the heat, so these weren’t fired.")
  }
}

// The move that commits a bowl's pot, or a set's three.
pub type Commit = Move where it is :commit_pot(_) | :commit_set(_)

// This and `open` make their move first, and the wait is only for show.
pub action fire_pots(commit: Commit) {
  skip if running

  desk.play(commit)
  await sleep(pot_firing_time)
}

pub action open() {
  skip if running

  desk.play(:open_kiln)
  await sleep(opening_time)
}
