const vent = Spot { column: 5, row: 4 }
const north = Spot { column: 5, row: 3 }
const east = Spot { column: 6, row: 4 }
const south = Spot { column: 5, row: 5 }
const west = Spot { column: 4, row: 4 }

fn plain(level: RockLevel) -> Ground { Ground { tiles: [Tile { rock: level }; spot_count] } }

fn Ground.spill(edit self, units: Size, covered: [Spot] = []) {
  var deep_mud: Size = 0
  _ = @pour(vent, units, covered, edit deep_mud)
}

test "mud takes the steepest way down, as far as it goes" {
  var ground = plain(5)
  bottom = Spot { column: 4, row: 5 }
  ground.tiles[north.index()].rock = 4
  ground.tiles[west.index()].rock = 3
  ground.tiles[bottom.index()].rock = 2
  expect ground.flow_from(vent, []) == Flow { passed: [vent, west], end: bottom }
}

test "ties go north, east, south and then west" {
  var ground = plain(1)
  for end in [vent, north, east, south, west, vent] {
    expect ground.flow_from(vent, []).end == end
    ground.spill(1)
  }
}

test "on level ground, mud piles into a ramp with no step higher than one" (units: u8) {
  var ground = plain(1)
  ground.spill(units)
  expect ground.tiles.sum(tile => tile.mud) == units
  for column in 1..grid.columns {
    left = ground.at(Spot { column: column - 1, row: vent.row })
    right = ground.at(Spot { column, row: vent.row })
    expect (left.height() - right.height()).abs() <= 1
  }
}

test "mud goes around covered tiles" {
  var ground = plain(1)
  ground.spill(40, covered: [north, east])
  expect ground.at(north).mud == 0 and ground.at(east).mud == 0
}

test "mud in water dries into a bridge in three turns" {
  var ground = plain(1)
  ground.tiles[east.index()].rock = water_level
  expect ground.at(east).surface() is :water
  ground.spill(1)
  for _ in 0..3 {
    expect ground.at(east).surface() is :wet_mud
    ground.dry()
  }

  expect ground.at(east).is_firm() and ground.at(east).height() == 1
}

test "a sinkhole never fills" {
  var ground = plain(1)
  ground.tiles[south.index()].rock = sinkhole_level
  var deep_mud: Size = 0
  _ = ground.pour(vent, 50, [], edit deep_mud)
  expect deep_mud == 50
  expect ground.tiles.all(tile => tile.mud == 0)
}
