import ./helpers { strip_game }
import ./moves { actions }

test "the first tip names the vents under each hill's par solution" {
  number = each(0..levels.all.size)
  names = ["B", "B", "B and D", "A", "A, B and D", "B and C", "B, E and J"][number]
  level = levels.all[number]
  expect of_vents(level) == "The par solution walks on mud from {names}."
  expect level.trodden_vents == trodden_vents(level.start(), level.solution)
}

test "a vent only counts once she has walked on its mud" {
  // Each vent spills a unit into the lake south of it, on the second turn.
  start = strip_game("2@ 2A 2. 2B 2. 2! 2C", "A B C")
  expect trodden_vents(start, actions("..d...dddd")) == ""
  expect trodden_vents(start, actions("..d...s")) == "A"
}
