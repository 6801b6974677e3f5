// The bowl that the player is working on, which in a set is the one that's chosen.
import ./desk
import ./potter
import ./rules/finish { Kinship, Likeness }
import ./rules/game { Piece }
import ./rules/recipe { BowlIndex }
import ./rules/target { Target }

var index_in_set: BowlIndex = 0

pub live index: BowlIndex = if desk.is_set { @index_in_set } else { 0 }
pub live bowl = potter.targets[@index]

task start_at_first_bowl {
  restart on desk.current

  @index_in_set = 0
}

pub fn choose(chosen: Target) {
  // Choosing changes no game, and no mix.
  claim never uses Storage.set

  @index_in_set = chosen.index
}

pub fn is_chosen(other: Target) -> Bool { other.index == @index }

pub fn likeness_of(piece: Piece) -> Likeness { piece.finish.likeness(@bowl.look) }

pub fn kinship_of(piece: Piece) -> Kinship { finish.kinship_for(likeness_of(piece)) }
