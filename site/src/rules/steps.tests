import ./blend { Blend }
import ./recipe { Heat }

// With only three blends, presses often change nothing, or put back what another has changed.
type Choice = Int where 0 <= it < 3

type Press = add(Choice) | drag(Choice, Choice) | remove(Choice) | fill(Choice) | heat(Heat) | fire

// A tab that's frozen doesn't hear of another's moves.
type Event = mine(Press) | undo | theirs(Press) | unheard(Press)

fn mix(choice: Choice) -> Blend { Blend { a: choice, b: 100 - choice, c: 0 } }

fn move_for(press: Press, played: Game) -> Move {
  match press {
    :add(choice) => :add_tile(mix(choice))
    :drag(from, to) => :move_tile(mix(from), mix(to))
    :remove(choice) => :remove_tile(mix(choice))
    :fill(choice) => :fill_load(mix(choice))
    :heat(heat) => :set_heat(heat)
    :fire => :fire_load(played.next_firing())
  }
}

fn play(edit steps: Steps, edit played: Game, move: Move) {
  before = copy played
  move.make(edit played)
  steps.follow(move, before, played)
}

fn press_undo(edit steps: Steps, edit played: Game) {
  if steps.take_last() is some(move) { play(edit steps, edit played, move) }
}

// Undo as README.md tells it. Each step is the game before it and the game after it.
data Model { played: Game = Game(), steps: List<(Game, Game)> = [] }

fn Model.look(edit self) {
  if @steps.last() is some((_, after)) and after != @played { @steps = [] }
}

fn Model.follow(edit self, event: Event) {
  match event {
    :mine(press) => {
      @look()
      before = copy @played
      move_for(press, before).make(edit @played)
      if @played != before { @steps.push((before, @played)) }
      if @played.firings.size > before.firings.size { @steps = [] }
    }
    :undo => {
      @look()
      if @steps.pop() is some((before, _)) { @played = before }
    }
    :theirs(press) => {
      move_for(press, @played).make(edit @played)
      @look()
    }
    :unheard(press) => move_for(press, @played).make(edit @played)
  }
}

test "any presses in two tabs are undone as a plain model's are" (events: List<Event>) {
  var steps = Steps(), played = Game(), model = Model {}
  for event in [Event.mine(:heat(:low)), Event.mine(:fill(0))] + events + [Event.undo; 4] {
    match event {
      :mine(press) => play(edit steps, edit played, move_for(press, played))
      :undo => press_undo(edit steps, edit played)
      :theirs(press) | :unheard(press) => move_for(press, played).make(edit played)
    }

    if event is :theirs(_) { steps.notice(played) }
    model.follow(event)
    expect played == model.played and steps.can_undo() == not model.steps.is_empty()
  }
}

test "there's no limit to the steps that can be taken back" {
  var steps = Steps(), played = Game()
  for i in 0..5000 { play(edit steps, edit played, :set_heat(Heat.all[i % 2])) }
  for _ in 0..5000 {
    expect steps.can_undo()
    press_undo(edit steps, edit played)
  }

  expect played == Game() and not steps.can_undo()
}
