// The saved games, and the bowl or set that this tab has open. The address holds its number, so it
// can be shared, and Back works.
import router
import storage
import widgets/toasts
import ./rules/book { Book, BowlBook, SetBook }
import ./rules/challenge { Challenge }
import ./rules/game { Game }
import ./rules/move { Move }
import ./rules/playable { Playable }
import ./rules/puzzle { BowlNumber, last_bowl }
import ./rules/puzzle_set { SetNumber, last_set }
import ./rules/recipe { BowlIndex }
import ./rules/steps { Steps }

const bowl_book_key = "three-buckets-of-glaze"
const set_book_key = "three-buckets-of-glaze-sets"
const latest_key = "three-buckets-of-glaze-set-is-latest"

// `mixes.remember` is proved never to write under a key that begins with this. That protects the
// games only so long as each of their keys does begin with it.
pub const key_prefix = "three-buckets-of-glaze"
claim [bowl_book_key, set_book_key, latest_key].all(key => key.starts_with(key_prefix))

// The first release saved in :local, where a browser that's killed can lose a minute of moves. That
// save is only read now, and the first move carries it over.
live first_release = storage.slot(bowl_book_key, BowlBook(), from_text: book.read<BowlBook>)

live saved_bowls = storage.slot(
  bowl_book_key,
  @first_release.value,
  from_text: book.read<BowlBook>,
  area: :unsent,
  on.outside_change: take_in_change(),
)

live saved_sets = storage.slot(
  set_book_key,
  SetBook(),
  from_text: book.read<SetBook>,
  area: :unsent,
  on.outside_change: take_in_change(),
)

// This is only written along with a game, whose slot says if the browser won't save.
live set_is_latest = storage.slot(latest_key, false, area: :unsent, shows_notice: false)

pub live bowls = @saved_bowls.value
pub live sets = @saved_sets.value
pub live current: Challenge = in_address() else last_played()
pub live is_set = @current is :set(_)
pub live progress = progress_of(@current)
pub live stage = @progress.stage()

// Whether this tab has a move that isn't saved, in any bowl or set.
pub live has_unsaved = @saved_bowls.has_failed or @saved_sets.has_failed

// An address that names both is read as the bowl's.
fn in_address() -> Challenge? {
  if router.query("bowl") is some(text) { return :bowl(try BowlNumber.of(try text.to_int())) }
  :set(try SetNumber.of(try (try router.query("set")).to_int()))
}

fn last_played() -> Challenge {
  if @set_is_latest.value { :set(@sets.latest) } else { :bowl(@bowls.latest) }
}

pub fn address_of(played: Challenge) -> Href {
  match played {
    :bowl(number) => "?bowl={number}"
    :set(number) => "?set={number}"
  }
}

// How far a game has got, whichever of its bowls is chosen.
pub fn progress_of(played: Challenge) -> Game {
  match played {
    :bowl(number) => @bowls.game_for(number).progress()
    :set(number) => @sets.game_for(number).progress()
  }
}

// The game as one of its bowls sees it.
pub fn game_for(played: Challenge, index: BowlIndex) -> Game {
  match played {
    :bowl(number) => @bowls.game_for(number)
    :set(number) => @sets.game_for(number).game_for(index)
  }
}

pub fn next_bowl() -> Challenge {
  :bowl(
    if @current is :bowl(number) {
      @bowls.next_unfinished(number)
    } else {
      @bowls.first_unfinished()
    }
  )
}

// A bowl is followed by a bowl, and a set by a set.
pub fn next_alike() -> Challenge {
  if @current is :set(number) { :set(@sets.next_unfinished(number)) } else { next_bowl() }
}

task complete_address {
  restart on router.url

  if in_address() is not none { return }
  if router.query("bowl") is not none {
    toasts.show("There’s no such bowl. They’re numbered from 1 to {last_bowl}.")
  } else if router.query("set") is not none {
    toasts.show("There’s no such set. They’re numbered from 1 to {last_set}.")
  }

  router.replace(address_of(@current))
}

var has_warned = false

task check_first_save { check_save() }

fn check_save() {
  if @has_warned or is_all_sound() { return }

  @has_warned = true
  toasts.show("Some saved games couldn’t be read, and are left out.", kind: :warning, duration: 0s)
}

fn is_all_sound() -> Bool {
  if Storage.get(:unsent, set_book_key) is some(text) and not book.is_sound<SetBook>(text) {
    return false
  }

  bowls_text =
    Storage.get(:unsent, bowl_book_key) else Storage.get(:local, bowl_book_key) else return true
  book.is_sound<BowlBook>(bowls_text)
}

// This tab's steps in the open game.
var taken = Steps()
pub live can_undo = @taken.can_undo()

task forget_steps {
  restart on @current

  @taken = Steps()
}

// A save holds many games, and the change may have been to another.
fn take_in_change() {
  check_save()
  @taken.notice(progress_of(@current))
}

// The move is made on the newest save, in case another tab has played meanwhile.
pub fn play(move: Move) {
  (before, after) = match copy @current {
    :bowl(number) => @saved_bowls.change((edit it) => play_in(edit it, number, move))
    :set(number) => @saved_sets.change((edit it) => play_in(edit it, number, move))
  }

  @taken.follow(move, before, after)
  @set_is_latest.set(@is_set)
}

// Gives the game's progress before the move, and after it.
fn play_in<B: Book>(edit saved: B, number: B.Number, move: Move) -> (Game, Game) {
  before = saved.game_for(number).progress()
  saved.play(number, move)
  (before, saved.game_for(number).progress())
}

pub fn undo() {
  if @taken.take_last() is some(move) { play(move) }
}
