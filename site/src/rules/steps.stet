// The steps that one tab has taken in its open game, for Undo to take back.
import extra/undo
import ./game { Game }
import ./move { Move }

// `past` has the game as it was before each step, and `left` as this tab last left it.
pub type Steps { past: undo.History<Game>, left: Game }

pub fn Steps.new() -> Steps {
  Steps { past: undo.History<Game>.new(max_steps: Size.largest()), left: Game() }
}

pub fn Steps.can_undo(self) -> Bool { @past.can_undo() }

// If the game isn't as this tab left it, another tab has changed it, and the steps are forgotten.
pub fn Steps.notice(edit self, found: Game) {
  if found != @left { @past.clear() }
}

// Follows a move that this tab has made, which found the game as `before` and left it as `after`.
pub fn Steps.follow(edit self, move: Move, before: Game, after: Game) {
  @notice(before)
  if not after.can_return_to(before) {
    @past.clear()
  } else if after != before and move is not :undo(_, _) {
    @past.record(before)
  }

  @left = after
}

// Takes off the last step, and gives the move that undoes it.
pub fn Steps.take_last(edit self) -> Move? {
  var earlier = @left
  if not @past.undo(edit earlier) { return none }
  :undo(from: @left, to: earlier)
}
