// The ground of a wild hill: two or three stretches of land, with a creek or a cliff between each
// and the next.
import ./dice { Dice }
import ./grid { Direction, Spot, spot_count }
import ./ground { Ground, Tile, water_level }

const lowland = 1
const cliff_height = 3

// The lowest height of each stretch, in the order that she crosses them. Two that are level have a
// creek between them.
pub type Profile = List<Int>

pub const profiles: List<Profile> = [
  [1, 1],
  [1, 4],
  [1, 1, 4],
  [1, 1, 4],
  [4, 1, 1],
  [1, 1, 1],
  [1, 4, 7],
  [1, 4, 1],
  [4, 1, 4],
]

pub type Structure = bridge | ramp

// `shore` has the land from which mud could build the way across.
pub data Barrier { needs: Structure, shore: List<Spot> }

// Each stretch has its spots in order, from the side that she comes from.
pub data Country { ground: Ground, stretches: List<List<Spot>>, barriers: List<Barrier> }

// The map as lanes that run the way that she travels.
fn lanes(heading: Direction) -> List<List<Spot>> {
  forward = if heading.down == 0 {
    List.filled_by(grid.rows, row => grid.spots.filter(spot => spot.row == row))
  } else {
    List.filled_by(grid.columns, column => grid.spots.filter(spot => spot.column == column))
  }

  if heading is :east | :south { forward } else { forward.map(lane => lane.reversed()) }
}

// Where a barrier crosses each lane. It moves by at most a tile at a time, so it has no gaps.
fn wandering_line(edit dice: Dice, lane_count: Size, middle: Int, leeway: Int) -> List<Int> {
  var line = List<Int>(), at = middle + dice.between(-leeway, leeway), drift = dice.between(-1, 1)
  for _ in 0..lane_count {
    line.push(at)
    if dice.one_in(2) { drift = dice.between(-1, 1) }
    if (at + drift - middle).abs() > leeway { drift = 0 }
    at += drift
  }

  line
}

// A rough disc, which the edge of the map may cut short.
fn patch(edit dice: Dice, center: Spot) -> List<Spot> {
  size = dice.between(2, 5)
  var spots = List<Spot>()
  for spot in grid.spots {
    (across, down) = (spot.column - center.column, spot.row - center.row)
    if across * across + down * down <= size + dice.between(-1, 1) { spots.push(spot) }
  }

  spots
}

pub fn Country.roll(edit dice: Dice, profile: Profile, heading: Direction) -> Country {
  paths = lanes(heading)
  length = paths[0].size
  var floors = [profile[0]; spot_count], stretch_of = [0; spot_count]
  var barriers = List<Barrier>()
  for stretch in 1..profile.size {
    (near, far) = (profile[stretch - 1], profile[stretch])
    middle = stretch * length / profile.size
    line = wandering_line(edit dice, paths.size, middle, length / (2 * profile.size + 1))
    var shore = List<Spot>()
    for i, lane in paths {
      far_side = line[i] + if near == far { dice.between(1, length / 6) } else { 0 }
      for at in line[i]..length {
        floors[lane[at].index()] = if at < far_side { water_level } else { far }
        stretch_of[lane[at].index()] = stretch
      }

      if near <= far { shore.push(lane[line[i] - 1]) }
      if far <= near { shore.push(lane[far_side]) }
    }

    barriers.push(Barrier { needs: if near == far { :bridge } else { :ramp }, shore })
  }

  // Every hill has a lake, and one with no other cliff has a crag.
  sides = (paths[0] + paths[paths.size - 1]).filter(spot => floors[spot.index()] == lowland)
  for spot in patch(edit dice, dice.pick(sides)) {
    if floors[spot.index()] == lowland { floors[spot.index()] = water_level }
  }

  if profile.all(floor => floor == lowland) {
    for spot in patch(edit dice, dice.pick(sides)) {
      if floors[spot.index()] == lowland { floors[spot.index()] += cliff_height }
    }
  }

  var stretches = List.filled(profile.size, List<Spot>())
  for at in 0..length {
    for lane in paths {
      (spot, stretch) = (lane[at], stretch_of[lane[at].index()])
      if floors[spot.index()] == profile[stretch] { stretches[stretch].push(spot) }
    }
  }

  for edit barrier in barriers {
    barrier.shore.retain(spot => stretches.any(stretch => stretch.has(spot)))
  }

  Country { ground: with_knolls(edit dice, floors), stretches, barriers }
}

// Whether there's enough of each to be seen: water, slopes and cliffs.
pub fn is_varied(terrain: Ground) -> Bool {
  var climbs = List<Int>()
  for from in grid.spots.filter(spot => terrain.at(spot).is_firm()) {
    for to in from.neighbors() {
      climbs.push(terrain.at(to).height() - terrain.at(from).height())
    }
  }

  terrain.tiles.count(tile => tile.surface() is :water) >= 6
    and climbs.count(climb => climb == 1) >= 15
    and climbs.count(climb => climb > 1) >= 5
}

// Raises the land by up to two levels. It stays low beside water, so that a bridge can be reached,
// and at the foot of a cliff, so that the cliff stays one.
fn with_knolls(edit dice: Dice, floors: [Int; spot_count]) -> Ground {
  var rises = [0; spot_count]
  for _ in 0..dice.between(4, 6) {
    (top, reach) = (dice.pick(grid.spots), dice.between(2, 4))
    for i, spot in grid.spots {
      rises[i] = max(rises[i], (reach + 1 - spot.distance(top)) / 2)
    }
  }

  var terrain = Ground { tiles: [Tile { rock: water_level }; spot_count] }
  for i, spot in grid.spots {
    if floors[i] == water_level { continue }
    is_low = spot.neighbors().any(next => {
      floors[next.index()] == water_level or floors[next.index()] > floors[i]
    })

    terrain.tiles[i].rock = floors[i] + if is_low { min(rises[i], 1) } else { rises[i] }
  }

  terrain
}
