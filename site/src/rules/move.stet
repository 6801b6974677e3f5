// All that the page can do to a game. A move is a value and not a closure, so that the claims here
// cover whatever a handler asks for.
import ./blend { Blend }
import ./game { Firing, Game }
import ./recipe { Heat, Pots, Recipe }
import ./spread

pub type Move =
  | add_tile(Blend)
  | move_tile(from: Blend, to: Blend)
  | remove_tile(Blend)
  | fill_load(middle: Blend)
  | set_heat(Heat)
  | undo(from: Game, to: Game)
  | fire_load(shown: Firing)
  | commit_pot(Recipe)
  | commit_set(Pots)
  | open_kiln

// A move that isn't allowed now changes nothing.
pub fn Move.make(self, edit played: Game) {
  claim played.continues(old played)

  // Each step that can't be undone is taken by its own move, and by no other. So no firing is spent
  // on tiles or a heat that the player didn't ask for, whatever another tab has done to the kiln.
  claim if self is :fire_load(shown)
      and shown.blends.size == 6
      and shown.blends == old played.load
      and shown.heat == old played.heat {
    played.firings == old played.firings + [shown]
  } else {
    played.firings == old played.firings
  }

  claim if self is :commit_pot(chosen) and old played.firings.size == 4 and old played.pot is none {
    played.pot == chosen
  } else {
    played.pot == old played.pot
  }

  claim played.is_opened
    == (old played.is_opened or (self is :open_kiln and played.pot is not none))

  // A tile is moved or removed only as the move says.
  claim if self is :move_tile(from, to) {
    played.load == (old played.load).map(was => {
      if was == from and not old played.load.has(to) { to } else { was }
    })
  }

  claim if self is :remove_tile(removed) {
    every other: Blend {
      played.load.has(other) == (old played.load.has(other) and other != removed)
    }
  }

  // A fill adds no recipe that's been fired.
  claim if self is :fill_load(_) {
    every added in played.load[old played.load.size..] {
      every firing in played.firings { firing.heat != played.heat or not firing.blends.has(added) }
    }
  }

  // Undo is whole, or does nothing. It does nothing if another tab has changed the game since.
  claim if self is :undo(from, to) {
    if old played == from and from.can_return_to(to) { played == to } else { played == old played }
  }

  match self {
    :add_tile(added) => _ = played.add_tile(added)
    :move_tile(from, to) => _ = played.move_tile(from, to)
    :remove_tile(removed) => played.remove_tile(removed)
    :fill_load(middle) => spread.fill_load(edit played, middle)
    :set_heat(heat) => played.set_heat(heat)
    :undo(from, to) => if played == from and played.can_return_to(to) { played = to }
    :fire_load(shown) => if shown == played.next_firing() { _ = played.fire() }
    :commit_pot(chosen) => _ = played.commit(chosen)
    :commit_set(_) => {}  // Only a set has room for three pots.
    :open_kiln => played.open_kiln()
  }
}

// The game that `make` would leave.
pub spec fn Move.made_in(self, earlier: Game) -> Game {
  var played = earlier
  @make(edit played)
  played
}
