import ./helpers { strip_game }
import ./layout { ChamberPlan }
import ./moves { actions }

test "the first tip names the vents under each hill's par solution" {
  number = each(0..levels.all.size)
  names = ["B", "B", "B and D", "A", "A, B and D", "B and C", "B, E and J"][number]
  level = levels.all[number]
  expect of_vents(level) == "The par solution walks on mud from {names}."
  expect level.trodden_vents == trodden_vents(try footings(level.start(), level.solution))
}

test "a vent only counts once she has walked on its mud" {
  // Each vent spills a unit into the lake south of it, on the second turn.
  start = strip_game("2@ 2A 2. 2B 2. 2! 2C", "A B C")
  expect footings(start, actions("..d...dddd"))?.size == 0
  expect trodden_vents(try footings(start, actions("..d...s"))) == "A"
}

test "mud serves as a bridge over water, and as a ramp below a cliff" {
  level = levels.all[2]
  found = try footings(level.start(), level.solution)
  expect found['B'].keys() == [:ramp] and found['D'].keys() == [:bridge]
}

test "mixed mud has no one vent to name" {
  // A is moved next to B, and each gets a chamber, so that they build one heap.
  var level = levels.all[0]
  level.map = level.map.replace("2A", "2.").replace("1. 1B", "1A 1B")
  level.chambers = ["A", "B"].map(vents => ChamberPlan { vents, capacity: 4 })
  expect footings(level.start(), actions(".".repeat(40) + "ddddddd")) is none
}
