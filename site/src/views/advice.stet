// A line above the chart that says what to do next.
import ../choice
import ../desk
import ../kiln
import ../potter
import ../rules/finish { Likeness }

pub view Advice() { <p class="advice" role="status">{advice()}</p> }

fn advice() -> Text {
  if kiln.is_firing { return "The kiln is climbing…" }
  if potter.score is some(score) {
    return if desk.is_set { set_verdict(score) } else { bowl_verdict(score) }
  }

  match desk.stage {
    :testing => testing_advice()
    :choosing if desk.is_set =>
      "The tiles are used up. Set the mix for {choice.bowl.name}, and then check the "
        + "other two. One heat fires them all."
    :choosing => "The tiles are used up. Choose a blend and a heat for your one pot."
    :sealed => "The kiln has cooled. There’s nothing left to do but look."
    :opened => "Brick by brick…"
  }
}

fn testing_advice() -> Text {
  if not desk.progress.has_room() { return "The kiln is full. Choose a heat, and fire it." }
  if potter.tiles.is_empty() {
    return "Pick six blends on the chart. Spread them wide, to learn how the colors lie."
  }

  if potter.tiles.any(tile => choice.kinship_of(tile) == :twin) {
    if desk.is_set {
      return "You’ve fired a twin of {choice.bowl.name}! "
        + "Test close around it, or turn to the other two."
    }

    return "You’ve fired a twin! Test close around it, and see how near to perfect you can get."
  }

  if potter.tiles.all(tile => tile.finish.surface == :chalky) {
    return "Nothing has melted yet. Try more heat, or other blends."
  }

  "Pick up each tile to compare it with {choice.bowl.name}, and then load six more."
}

fn bowl_verdict(score: Likeness) -> Text {
  if potter.is_perfect { return "A perfect twin. You’ve found her very recipe." }
  match finish.kinship_for(score) {
    :twin => "A twin! Even the potter would have to turn them over to tell which is hers."
    :sister => "A sister. Side by side they differ, but they belong on the same shelf."
    :cousin => "A cousin. There’s a family likeness, if the light is kind."
    :stranger => "A stranger. It isn’t her bowl, but it will hold soup."
  }
}

fn set_verdict(score: Likeness) -> Text {
  if potter.is_perfect { return "Three perfect twins. You’ve found her very recipes." }
  match finish.kinship_for(score) {
    :twin => "The set is a twin! Even the potter couldn’t tell which three are hers."
    :sister => "The set is a sister. Side by side they differ, but all six belong on one shelf."
    :cousin => "The set is a cousin. There’s a family likeness, if the light is kind."
    :stranger => "The set is a stranger, since it’s only as like hers as its worst pot."
  }
}
