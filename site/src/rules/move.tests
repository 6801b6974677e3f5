// With only eight blends, steps often name the same one.
type Choice = Int where 0 <= it < 8

type Step =
  | add(Choice)
  | drag(Choice, Choice)
  | remove(Choice)
  | heat(Heat)
  | fire
  | commit(Choice)
  | open

type Count = Int where 0 <= it <= 4

fn mix(choice: Choice) -> Blend { Blend { a: choice, b: 100 - choice, c: 0 } }

fn move_for(step: Step, played: Game) -> Move {
  match step {
    :add(choice) => :add_tile(mix(choice))
    :drag(from, to) => :move_tile(mix(from), mix(to))
    :remove(choice) => :remove_tile(mix(choice))
    :heat(heat) => :set_heat(heat)
    :fire => :fire_load(played.next_firing())
    :commit(choice) => :commit_pot(Recipe { blend: mix(choice), heat: :low })
    :open => :open_kiln
  }
}

// The game as README.md tells it, with no code in common.
data Model {
  fired: List<(Choice, Heat)> = [],
  load: List<Choice> = [],
  heat: Heat = :middle,
  pot: Choice? = none,
  is_open: Bool = false,
}

fn Model.follow(edit self, step: Step) {
  match step {
    :add(new) if @fired.size < 24 and @load.size < 6 and not @load.has(new) => @load.push(new)
    :drag(from, to) if not @load.has(to) =>
      @load = @load.map(it => if it == from { to } else { it })
    :remove(choice) => @load = @load.filter(it => it != choice)
    :heat(heat) => @heat = heat
    :fire if @load.size == 6 => {
      for choice in @load { @fired.push((choice, @heat)) }
      @load = []
    }
    :commit(choice) if @fired.size == 24 and @pot is none => @pot = choice
    :open if @pot is not none => @is_open = true
    else => {}
  }
}

// Random steps seldom fill a load, so these lead up to each stage.
fn lead_up(firings: Count) -> List<Step> {
  five = List.filled_by(5, i => Step.add(i))
  List.filled(firings, five + [Step.add(5), Step.fire]).flat_map(steps => steps) + five
}

test "any moves do what a plain model's do" (steps: List<Step>) {
  var played = Game(), model = Model {}
  for step in lead_up(each(0, 3, 4)) + steps {
    move_for(step, played).make(edit played)
    model.follow(step)
    expect played.firings.flat_map(firing => firing.blends.map(it => (it, firing.heat)))
      == model.fired.map(((choice, heat)) => (mix(choice), heat))
    expect played.load == model.load.map(choice => mix(choice)) and played.heat == model.heat
    expect played.pot == model.pot.map(choice => Recipe { blend: mix(choice), heat: :low })
    expect played.is_opened == model.is_open
  }
}

fn game_after(steps: [Step]) -> Game {
  var played = Game()
  for step in steps { move_for(step, played).make(edit played) }
  played
}

test "undo brings back the load, its order and the heat" {
  earlier = game_after(lead_up(each(0, 3)))
  later = game_after(lead_up(Count(earlier.firings.size)) + [:remove(2), :drag(0, 7), :heat(:low)])
  var played = copy later
  Move.undo(from: later, to: earlier).make(edit played)
  expect played == earlier and played.load == List.filled_by(5, i => mix(i))
}

test "undo does nothing to a game that has changed since" {
  later = game_after([:add(0), :add(1)])
  changed = game_after([:add(0), :add(1), each(Step.add(2), Step.heat(:low), Step.drag(0, 5))])
  var played = copy changed
  Move.undo(from: later, to: Game()).make(edit played)
  expect played == changed
}

test "undo takes back no firing, pot or opening" {
  steps = lead_up(3) + [:add(5), :fire, :commit(0), :open]
  made = steps.size - each(0, 1, 2)
  later = game_after(steps[..made])
  var played = copy later
  Move.undo(from: later, to: game_after(steps[..made - 1])).make(edit played)
  expect played == later
}
