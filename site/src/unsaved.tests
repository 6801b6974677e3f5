// Every move that the page shows is saved, or the page is showing that it isn't.
import random { Rng }
import test_tabs { BrowserTab, css, wait }
import ./helpers {
  as_shown, blend_of, board, bowl_1, bowls_key, click_chart, fire_ring, her_blend, load_shown,
  mix_shown, open_game, open_studio, rack_shown, scrolled, set_mix, sets_key,
}
import ./rules/book { Book, BowlBook, SetBook }
import ./rules/game { Game }
import ./rules/puzzle { BowlNumber }
import ./rules/recipe { Heat }

with test_tabs

const warning = css(".unsaved")
const notice_button = css("[role=alert] button")

fn warns_of_moves(tab: BrowserTab) -> Bool {
  tab.texts(warning) == ["Some moves aren’t saved. Reloading or closing this tab will lose them."]
}

fn fire(tab: BrowserTab) {
  tab.click("Fire at 1240 °C")
  wait(2s)
}

test "a tab that can't save says so after its notice is dismissed, and spares the other's game" {
  set_time_limit(120s)
  noun = each("bowl", "set")
  tab = open_studio(address: "/?{noun}=1")
  tab.set_storage_full(true)
  tab.click("Fill around it")
  tab.set_storage_full(false)
  other = open_studio(address: "/?{noun}=2")
  other.click("Fill around it")
  tab.click(notice_button)
  expect warns_of_moves(tab)
  fire(tab)
  expect warns_of_moves(tab)
  fire_ring(tab, :middle)
  expect warns_of_moves(tab) and rack_shown(tab).size == 12
  expect not other.is_visible(warning)

  other.reload()
  expect load_shown(other).size == 6
  tab.reload()
  expect not tab.is_visible(warning) and rack_shown(tab).is_empty()
}

test "the warning is in view however far the page is scrolled, and goes once all is saved" {
  set_time_limit(120s)
  tab = open_game(bowl_1, [], phone: (390, 844))
  tab.set_storage_full(true)
  tab.click("Fill around it")
  tab.click(notice_button)
  fire(tab)
  for down in [-3000.0, 300.0, 3000.0] {
    tab.scroll_by(css(".studio"), 0.0, down)
    expect warns_of_moves(tab) and (scrolled(tab) > 0.0) == (down > 0.0)
    expect tab.bounding_box(warning).y == 0.0
  }

  tab.set_storage_full(false)
  fire_ring(tab, :middle)
  expect not tab.is_visible(warning)
  tab.reload()
  expect rack_shown(tab).size == 12
}

// The game that a reload would bring. These tabs only ever reach the first set.
fn saved_game(tab: BrowserTab) -> Game {
  if tab.address().strip_prefix("/?bowl=") is some(digits) {
    bowls = book.read<BowlBook>(tab.stored(:unsent, bowls_key) else "") else return Game()
    return bowls.game_for(BowlNumber(digits.to_int() else panic("it's a number")))
  }

  sets = book.read<SetBook>(tab.stored(:unsent, sets_key) else "") else return Game()
  sets.game_for(1).game_for(0)
}

fn shows(tab: BrowserTab, played: Game) -> Bool {
  load_shown(tab) == as_shown(played.load)
    and rack_shown(tab) == played.firings.flat_map(it => as_shown(it.blends))
    and tab.is_checked(played.heat.label())
}

fn make_a_move(tab: BrowserTab, edit rng: Rng) {
  if rng.below(3) == 0 or rack_shown(tab).size == 24 {
    tab.click(Heat.all[rng.below(5)].label())
  } else if rng.below(3) == 0 and tab.is_enabled("Undo") {
    tab.click("Undo")
  } else if tab.is_enabled("Fill around it") {
    tab.click("Fill around it")
  } else {
    tab.click(css(".kiln-side .primary"))
    wait(2s)
  }
}

test "whatever two tabs do while storage comes and goes, each shows what's saved or a warning" {
  set_time_limit(300s)
  tabs = [open_studio(), open_studio()]
  var rng = random.new(each(0..4))
  var has_met_full_storage = [false, false]
  for _ in 0..30 {
    i = rng.below(2)
    (tab, other) = (tabs[i], tabs[1 - i])
    (theirs, were_saved) = (saved_game(other), not other.is_visible(warning))
    is_full = rng.below(4) == 0
    tab.set_storage_full(is_full)
    match rng.below(10) {
      0 => tab.click("Try a set")
      1 => tab.click("Another bowl")
      2 => {
        tab.reload()
        has_met_full_storage[i] = false
      }
      else => {
        make_a_move(tab, edit rng)
        if is_full { has_met_full_storage[i] = true }
      }
    }

    tab.set_storage_full(false)
    while tab.count(notice_button) > 0 {
      wait(1s)
      tab.click(css("[role=alert]:first-of-type button"))
    }

    for j, it in tabs {
      expect shows(it, saved_game(it)) or warns_of_moves(it)
      expect has_met_full_storage[j] or not it.is_visible(warning)
    }

    // No tab catches up by writing over the other's game.
    if were_saved and tab.address() != other.address() { expect saved_game(other) == theirs }
  }
}

test "the warning outlasts a saved move while another game's isn't, and leaving that game" {
  set_time_limit(120s)
  tab = open_studio()
  tab.set_storage_full(true)
  tab.click("Fill around it")
  tab.set_storage_full(false)
  tab.click("Try a set")
  tab.click("Fill around it")
  expect warns_of_moves(tab)
  tab.click("Another bowl")
  tab.click("1300 °C")
  expect not tab.is_visible(warning)
}

test "the warning goes only once the mixes are saved too, and another tab's later mix wins" {
  set_time_limit(120s)
  tab = open_studio()
  tab.set_storage_full(true)
  set_mix(tab, blend_of(20, 70, 10))
  expect tab.texts(warning) == ["A mix isn’t saved. Reloading or closing this tab will lose it."]
  tab.click("Another bowl")
  click_chart(tab, blend_of(50, 25, 25))
  expect warns_of_moves(tab)

  tab.set_storage_full(false)
  set_mix(open_studio(address: "/?bowl=1"), her_blend)
  tab.click("1300 °C")
  expect not tab.is_visible(warning)
  tab.reload()
  expect mix_shown(tab) == "50% 25% 25%" and load_shown(tab) == ["50·25·25"]
  tab.visit("/?bowl=1")
  expect mix_shown(tab) == "61% 16% 23%"
}

test "the warning covers no control that has the focus, and no dialog covers it" {
  set_time_limit(120s)
  (width, height) = each((320, 568), (568, 320), (1280, 800))
  tab = open_game(bowl_1, [], phone: (width, height))
  tab.set_storage_full(true)
  tab.click("Fill around it")
  tab.click(notice_button)
  bar = tab.bounding_box(warning)
  expect bar.y == 0.0 and bar.height == 40.0 and not tab.overflows_horizontally(css("html"))

  tab.focus("Fire at 1240 °C")
  for _ in 0..40 {
    if tab.is_focused("How to play") { break }
    tab.press("shift+tab")
    if not tab.is_focused(board) { expect not tab.bounding_box(css(":focus")).overlaps(bar) }
  }

  tab.press("enter")
  wait(1s)
  sheet = tab.bounding_box(css("dialog"))
  expect not sheet.overlaps(tab.bounding_box(warning)) and sheet.y + sheet.height <= F64(height)
}
