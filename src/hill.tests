import ./chamber { Vent }
import ./ground { Tile }

const draining = Vent { name: 'A', spot: Spot { column: 1, row: 0 }, resistance: 1 }
const building = Vent { name: 'B', spot: Spot { column: 6, row: 4 }, resistance: 2 }

// A plain, with a sinkhole next to the easier of two vents.
fn small_hill() -> Hill {
  var plain = Ground { tiles: [Tile { rock: 1 }; grid.spot_count] }
  plain.tiles[0].rock = ground.sinkhole_level
  Hill.new(plain, [Plumbing { capacity: 3, inflow: 1, vents: [draining, building] }], 7)
}

test "mud that drains into a sinkhole comes around again" {
  var hill = small_hill()
  for _ in 0..100 { hill.take_turn([]) }
  expect hill.deep_mud == 7 and hill.flows.size == 3 and not hill.is_spent()
}

test "redirected mud stays on the surface, until the hill is spent" {
  var hill = small_hill()
  for _ in 0..8 { hill.take_turn([draining.spot]) }
  expect hill.ground.at(building.spot).height() == 3 and not hill.is_spent()

  hill.take_turn([draining.spot])
  expect hill.is_spent() and hill.flows.is_empty()
  expect hill.ground.tiles.sum(tile => tile.mud) == 6 and hill.chambers[0].mud == 1
}
