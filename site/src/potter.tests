// What the page says before the kiln is open. `screen` has the labels that a screen reader speaks,
// as well as the text.
import test_tabs { BrowserTab, css, wait }
import ./helpers {
  all_firings, blend_of, bowl_1, bowls_key, choose, her_blend, her_set, open_game, open_kiln,
  open_studio, point_at, pot_of, pots_of, rack_shown, save_after, set_1, set_mix, sets_key,
}
import ./rules/blend { Blend }
import ./rules/game { Firing }
import ./rules/move { Move }
import ./rules/puzzle { BowlNumber }
import ./rules/puzzle_set { SetNumber }

with test_tabs

const answer_parts = css(".secret, .score, .map, #terrain, #answer, [role=tab], .big-kiln .pot")

// Four firings of blends whose shares are all multiples of ten.
fn round_firings() -> List<Move> {
  var moves = List<Move>()
  for b in 0..40 by 10 {
    blends = List.filled_by(6, i => Blend { a: i * 10, b, c: 100 - i * 10 - b })
    for mix in blends { moves.push(:add_tile(mix)) }
    moves.push(:fire_load(Firing { heat: :middle, blends }))
  }

  moves
}

// The first bowl's blend is A 61 · B 16 · C 23, and no tile or pot here has any of those shares.
// The tile of A 50 · B 10 · C 40 happens to score 61%.
fn names_her_blend(tab: BrowserTab) -> Bool {
  said = tab.screen().replace("A cousin to the bowl, at 61%", "")
  ["61", "16", "23"].any(share => {
    in_attributes = [
      "aria-label", "aria-description", "aria-valuetext", "title", "alt", "href",
    ].map(name => "[{name}*='{share}']")
    said.contains(share) or tab.count(css(in_attributes.join(", "))) > 0
  })
}

fn keeps_the_answer(tab: BrowserTab) -> Bool {
  not names_her_blend(tab) and tab.count(answer_parts) == 0
}

test "her recipe and the map are kept back at every stage, and in every dialog" {
  set_time_limit(120s)
  moves = round_firings() + [pot_of(blend_of(20, 70, 10), :lowest)]
  tab = open_studio()
  for made in [0, 6, 7, 14, 21, 27, 28, 29] {
    tab.store(:unsent, bowls_key, save_after(bowl_1, moves[..made]))
    expect rack_shown(tab).size == made / 7 * 6 and keeps_the_answer(tab)
    tab.click("Your pots")
    expect keeps_the_answer(tab)
    tab.click("Close")
  }

  tab.click("How to play")
  expect keeps_the_answer(tab)
}

test "they're kept back while the pot is fired and the door comes down, and are then shown" {
  set_time_limit(120s)
  tab = open_game(bowl_1, round_firings())
  set_mix(tab, blend_of(20, 70, 10))
  always(
    () => keeps_the_answer(tab),
    () => {
      tab.click("Glaze and fire the pot")
      tab.click("Fire it")
      wait(4s)
    },
  )

  always(
    () => not names_her_blend(tab),
    () => {
      tab.click("Open the kiln")
      wait(2s)
    },
  )

  wait(1s)
  expect tab.count(answer_parts) == 5
  tab.click("The hidden map")
  expect names_her_blend(tab) and tab.count(answer_parts) == 6
}

test "one bowl's ending shows nothing of the next" {
  set_time_limit(120s)
  ended = save_after(:bowl(2), all_firings() + [pot_of(blend_of(20, 70, 10), :lowest), :open_kiln])
  tab = open_studio(address: "/?bowl=1", bowls: ended)
  tab.click("Your pots")
  tab.click(css("dialog li a"))
  tab.click("The hidden map")
  expect tab.count(answer_parts) == 6
  tab.back()
  expect tab.address() == "/?bowl=1" and keeps_the_answer(tab)
}

// All that's said on the page and on the shelf, with the words that may differ taken out.
fn said_apart_from(tab: BrowserTab, words: [Str]) -> Text {
  var said = tab.screen()
  tab.click("Your pots")
  said.add(tab.screen())
  tab.click("Close")
  for word in words { said = said.replace(word, "…") }
  said
}

// Both are crystalline turquoise, but one was fired at 1240 °C and the other at 1210 °C.
test "two bowls of one name start alike, whatever their blends and heats" {
  set_time_limit(120s)
  said = [43, 57].map(number => {
    started = save_after(:bowl(BowlNumber(number)), [:set_heat(:high)])
    said_apart_from(open_studio(bowls: started, browser: "{number}"), ["{number}"])
  })

  expect said[0] == said[1]
}

test "a perfect pot and a chalky one can't be told apart until the kiln is open" {
  set_time_limit(120s)
  perfect = open_game(bowl_1, all_firings() + [pot_of(her_blend, :highest)])
  chalky =
    open_game(bowl_1, all_firings() + [pot_of(blend_of(45, 55, 0), :lowest)], browser: "other")
  recipes = ["A 61 · B 16 · C 23 at 1300 °C", "A 45 · B 55 · C 0 at 1180 °C"]
  expect said_apart_from(perfect, recipes) == said_apart_from(chalky, recipes)
  for (x, y) in [(260.0, 260.0), (260.0, 120.0), (160.0, 320.0)] {
    brick = perfect.color_at(css("#big-kiln"), x, y)
    expect brick.a == 255 and brick == chalky.color_at(css("#big-kiln"), x, y)
  }

  open_kiln(perfect)
  open_kiln(chalky)
  expect said_apart_from(perfect, recipes) != said_apart_from(chalky, recipes)
}

test "mixing her very recipe, or pointing at it, gives no sign" {
  set_time_limit(120s)
  save = save_after(bowl_1, all_firings()[..each(0, 8)])
  (right, wrong) = (open_studio(bowls: save), open_studio(bowls: save, browser: "other"))
  for (tab, mix) in [(right, her_blend), (wrong, blend_of(14, 79, 7))] {
    set_mix(tab, mix)
    tab.click("1300 °C")
    point_at(tab, mix)
  }

  expect right.texts(css(".readout")) == ["A 61 · B 16 · C 23"]
  expect right.screen().replace("61", "14").replace("16", "79").replace("23", "7") == wrong.screen()
}

// All that's said about a set, with each of its bowls chosen in turn.
fn said_of_set(tab: BrowserTab, words: [Str]) -> List<Text> {
  ["glossy", "runny", "crystalline"].map(surface => {
    choose(tab, surface)
    said_apart_from(tab, words)
  })
}

test "a set's recipes and its map are kept back at every stage, whichever bowl is chosen" {
  set_time_limit(240s)
  moves = round_firings() + [pots_of([blend_of(20, 70, 10); 3], :lowest), :open_kiln]
  tab = open_game(set_1, [])
  for made in [0, 7, 28, 29, 30] {
    tab.store(:unsent, sets_key, save_after(set_1, moves[..made]))
    said = said_of_set(tab, []).join(" ")
    is_open = made == 30
    expect (tab.count(answer_parts) > 0) == is_open
    for mix in her_set {
      expect said.contains("A {mix.a} · B {mix.b}") == is_open
        and not said.contains("{mix.a}·{mix.b}")
    }
  }
}

// Both are persimmon, honey and moss, but one was fired at 1210 °C and the other at 1300 °C.
test "two sets of the same names start alike, whatever their blends and heats" {
  set_time_limit(120s)
  said = [54, 75].map(number => {
    tab = open_game(:set(SetNumber(number)), [:set_heat(:high)], browser: "{number}")
    said_of_set(tab, ["{number}"])
  })

  expect said[0] == said[1]
}

test "three perfect pots and three chalky ones can't be told apart until the kiln is open" {
  set_time_limit(120s)
  perfect = open_game(set_1, all_firings() + [pots_of(her_set, :low)])
  chalky = open_game(
    set_1,
    all_firings() + [pots_of([blend_of(10, 10, 80); 3], :lowest)],
    browser: "other",
  )
  recipes = [
    "A 69 · B 18 · C 13 at 1210 °C", "A 47 · B 39 · C 14 at 1210 °C",
    "A 13 · B 70 · C 17 at 1210 °C", "A 10 · B 10 · C 80 at 1180 °C",
  ]
  expect said_of_set(perfect, recipes) == said_of_set(chalky, recipes)
  open_kiln(perfect)
  open_kiln(chalky)
  expect said_apart_from(perfect, recipes) != said_apart_from(chalky, recipes)
}
