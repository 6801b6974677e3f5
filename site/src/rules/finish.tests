const bowl = Finish { surface: :crystalline, hue: 1050, depth: 60, melt: 50 }

expect bowl.name() == "crystalline cobalt"
expect Finish { ..bowl, hue: 799, surface: :runny }.name() == "runny moss"
expect Finish { ..bowl, hue: 800, surface: :chalky }.name() == "chalky celadon"

test "the worst feature sets the likeness" {
  expect bowl.likeness(Finish { ..bowl, hue: 1075 }) == 90
  expect bowl.likeness(Finish { ..bowl, depth: 45 }) == 75
  expect bowl.likeness(Finish { ..bowl, melt: 130 }) == 60
  expect bowl.likeness(Finish { ..bowl, hue: 1075, depth: 45, melt: 52 }) == 75
  expect bowl.likeness(Finish { ..bowl, hue: 600 }) == 0
}

test "another surface is a cousin at best, and chalk is a stranger" {
  expect kinship_for(bowl.likeness(Finish { ..bowl, surface: :glossy })) == :cousin
  expect kinship_for(bowl.likeness(Finish { ..bowl, surface: :chalky })) == :stranger
}

test "likeness is the same both ways" (first: Finish, second: Finish) {
  expect first.likeness(second) == second.likeness(first)
}

expect hue_difference(10) == 25 and hue_cost(25) == 10 and hue_difference(-3) == -7
expect depth_difference(10) == 6.0 and depth_cost(6) == 10
