// The saved notebook, and the bowl that this tab has it open at. The address holds the bowl's
// number, so a bowl can be shared, and Back works.
import router
import storage
import widgets/toasts
import ./rules/move { Move }
import ./rules/notebook { Notebook }
import ./rules/puzzle { BowlNumber, last_bowl }

pub const key = "three-buckets-of-glaze"

// The first release saved in :local, where a browser that's killed can lose a minute of moves. That
// save is only read now, and the first move carries it over.
live first_release = storage.slot(key, Notebook(), from_text: notebook.read)

live saved = storage.slot(
  key,
  @first_release.value,
  from_text: notebook.read,
  area: :unsent,
  on.outside_change: check_save(),
)

pub live book = @saved.value
pub live number: BowlNumber = number_in_address() else @book.latest

fn number_in_address() -> BowlNumber? { BowlNumber.of(try (try router.query("bowl")).to_int()) }

pub fn address_of(bowl: BowlNumber) -> Href { "?bowl={bowl}" }

task complete_address {
  restart on router.url

  if number_in_address() is not none { return }
  if router.query("bowl") is not none {
    toasts.show("There’s no such bowl. They’re numbered from 1 to {last_bowl}.")
  }

  router.replace(address_of(@number))
}

var has_warned = false

task check_first_save { check_save() }

fn check_save() {
  text = Storage.get(:unsent, key) else Storage.get(:local, key) else return
  if @has_warned or notebook.is_sound(text) { return }

  @has_warned = true
  toasts.show("Some saved games couldn’t be read, and are left out.", kind: :warning, duration: 0s)
}

// The move is made on the newest save, in case another tab has played meanwhile.
pub fn play(move: Move) {
  bowl = @number
  @saved.change(it => it.play(bowl, move))
}
