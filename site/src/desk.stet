// The saved games, and the bowl or set that this tab has open. The address holds its number, so it
// can be shared, and Back works.
import router
import storage
import widgets/toasts
import ./rules/challenge { Challenge }
import ./rules/game { Game }
import ./rules/move { Move }
import ./rules/notebook { Notebook }
import ./rules/puzzle { BowlNumber, last_bowl }
import ./rules/puzzle_set { SetNumber, last_set }
import ./rules/recipe { Place }
import ./rules/set_book { SetBook }
import ./rules/steps { Steps }

pub const key = "three-buckets-of-glaze"
const sets_key = "three-buckets-of-glaze-sets"
const latest_key = "three-buckets-of-glaze-set-is-latest"

// No mix is saved under a key that begins with the first.
claim sets_key.starts_with(key) and latest_key.starts_with(key)

// The first release saved in :local, where a browser that's killed can lose a minute of moves. That
// save is only read now, and the first move carries it over.
live first_release = storage.slot(key, Notebook(), from_text: notebook.read)

live saved = storage.slot(
  key,
  @first_release.value,
  from_text: notebook.read,
  area: :unsent,
  on.outside_change: take_in_change(),
)

live saved_sets = storage.slot(
  sets_key,
  SetBook(),
  from_text: set_book.read,
  area: :unsent,
  on.outside_change: take_in_change(),
)

// This is only written along with a game, whose slot says if the browser won't save.
live set_is_latest = storage.slot(latest_key, false, area: :unsent, shows_notice: false)

pub live book = @saved.value
pub live sets = @saved_sets.value
pub live current: Challenge = in_address() else last_played()
pub live is_set = @current is :set(_)

// Whether this tab has a move that isn't saved, in any bowl or set.
pub live has_unsaved = @saved.has_failed or @saved_sets.has_failed

// An address that names both is read as the bowl's.
fn in_address() -> Challenge? {
  if router.query("bowl") is some(text) { return :bowl(try BowlNumber.of(try text.to_int())) }
  :set(try SetNumber.of(try (try router.query("set")).to_int()))
}

fn last_played() -> Challenge {
  if @set_is_latest.value { :set(@sets.latest) } else { :bowl(@book.latest) }
}

pub fn address_of(played: Challenge) -> Href {
  match played {
    :bowl(number) => "?bowl={number}"
    :set(number) => "?set={number}"
  }
}

// The game as one of its bowls sees it.
pub fn game_for(played: Challenge, place: Place) -> Game {
  match played {
    :bowl(number) => @book.game_for(number)
    :set(number) => @sets.game_for(number).game_for(place)
  }
}

pub fn next_bowl() -> Challenge {
  :bowl(if @current is :bowl(number) { @book.next_bowl(number) } else { @book.first_unfinished() })
}

// A bowl is followed by a bowl, and a set by a set.
pub fn next_alike() -> Challenge {
  if @current is :set(number) { :set(@sets.next_set(number)) } else { next_bowl() }
}

task complete_address {
  restart on router.url

  if in_address() is not none { return }
  if router.query("bowl") is not none {
    toasts.show("There’s no such bowl. They’re numbered from 1 to {last_bowl}.")
  } else if router.query("set") is not none {
    toasts.show("There’s no such set. They’re numbered from 1 to {last_set}.")
  }

  router.replace(address_of(@current))
}

var has_warned = false

task check_first_save { check_save() }

fn check_save() {
  if @has_warned or is_all_sound() { return }

  @has_warned = true
  toasts.show("Some saved games couldn’t be read, and are left out.", kind: :warning, duration: 0s)
}

fn is_all_sound() -> Bool {
  if Storage.get(:unsent, sets_key) is some(text) and not set_book.is_sound(text) { return false }
  notebook.is_sound(Storage.get(:unsent, key) else Storage.get(:local, key) else return true)
}

// This tab's steps in the open game. A set's are kept as its first bowl sees them.
var taken = Steps()
pub live can_undo = @taken.can_undo()

task forget_steps {
  restart on @current

  @taken = Steps()
}

// A save holds many games, and the change may have been to another.
fn take_in_change() {
  check_save()
  @taken.notice(game_for(@current, 0))
}

// The move is made on the newest save, in case another tab has played meanwhile.
pub fn play(move: Move) {
  (before, after) = match copy @current {
    :bowl(number) => @saved.change(it => {
      found = it.game_for(number)
      it.play(number, move)
      (found, it.game_for(number))
    })
    :set(number) => @saved_sets.change(it => {
      found = it.game_for(number).game_for(0)
      it.play(number, move)
      (found, it.game_for(number).game_for(0))
    })
  }

  @taken.follow(move, before, after)
  @set_is_latest.set(@is_set)
}

pub fn undo() {
  if @taken.take_last() is some(move) { play(move) }
}
