// The steps that one tab has taken in its open game, for Undo to take back.
import extra/undo
import ./game { Game }
import ./move { Move }

// `past` has the game as it was before each step, and `left` as this tab last left it.
pub type Steps { past: undo.History<Game>, left: Game }
  claim @past.max_steps == Size.largest()

pub fn Steps.new() -> Steps {
  Steps { past: undo.History<Game>.new(max_steps: Size.largest()), left: Game() }
}

pub fn Steps.can_undo(self) -> Bool { @past.can_undo() }

// If the game isn't as this tab left it, another tab has changed it, and the steps are forgotten.
pub fn Steps.notice(edit self, found: Game) {
  claim if found == old @left { identical(self, old self) } else { not @can_undo() }

  if found != @left { @past.clear() }
}

// Follows a move that this tab has made, which found the game as `before` and left it as `after`.
pub fn Steps.follow(edit self, move: Move, before: Game, after: Game) {
  // Undo is never offered for a firing, or for the steps that led up to one.
  claim if after.firings != before.firings { not @can_undo() }

  @notice(before)
  if not after.can_return_to(before) {
    @past.clear()
  } else if after != before and move is not :undo(_, _) {
    @past.record(before)
  }

  @left = after
}

// Takes off the last step, and gives the move that undoes it.
pub fn Steps.take_last(edit self) -> Move? {
  var earlier = @left
  if not @past.undo(edit earlier) { return none }
  :undo(from: @left, to: earlier)
}

// A tab and its game, joined as desk.stet joins them. Only the claims below use this.
data Tab { steps: Steps, played: Game }

fn Tab.after(self, move: Move) -> Tab {
  var steps = @steps, played = @played
  move.make(edit played)
  steps.follow(move, @played, played)
  Tab { steps, played }
}

fn Tab.undone(self) -> Tab {
  var steps = @steps
  move = steps.take_last() else return self
  Tab { steps, played: @played }.after(move)
}

// Undo takes back a step whole, and then does what it would have done before that step.
pub proof fn undoes_whole(steps: Steps, played: Game, move: Move) {
  require move is :add_tile(_) | :move_tile(_, _) | :remove_tile(_) | :fill_load(_) | :set_heat(_)

  spec tab = Tab { steps, played }
  spec moved = tab.after(move)

  claim if moved.played != played { moved.steps.can_undo() and moved.undone().played == played }
  claim if moved.played != played { moved.undone().undone().played == tab.undone().played }

  // A press that changed nothing isn't a step.
  claim if moved.played == played { moved.undone().played == tab.undone().played }
}

// Another tab has left the game as `theirs`. Whether or not this one has heard, Undo leaves that as
// it is, and takes back a later step only as far as that.
pub proof fn keeps_their_work(steps: Steps, theirs: Game, move: Move) {
  require theirs != steps.left

  spec tab = Tab { steps, played: theirs }

  claim tab.undone().played == theirs and not tab.undone().steps.can_undo()
  claim not tab.after(move).undone().steps.can_undo()
  claim tab.after(move).undone().played == theirs or not tab.after(move).steps.can_undo()
}
