// The ground of a wild hill: two or three stretches of land, with a creek or a cliff between each
// and the next.
import ./dice { Dice }
import ./grid { Direction, Spot, spot_count }
import ./ground { Ground, Tile, water_level }

const lowland = 1
const cliff_height = 3

// A creek takes at most a sixth of a lane, which leaves room for the land. That's two tiles if she
// travels east or west, and otherwise one.
const lane_tiles_per_creek_tile = 6

// The lowest height of each stretch, in the order that she crosses them. Two that are level have a
// creek between them.
pub type Profile = List<Int>

pub const profiles: List<Profile> = [
  [1, 1],
  [1, 4],
  [1, 1, 4],
  [1, 1, 4],
  [4, 1, 1],
  [1, 1, 1],
  [1, 4, 7],
  [1, 4, 1],
  [4, 1, 4],
]

pub type Structure = bridge | ramp

// `shore` has the land from which mud could build the way across.
pub data Barrier { needs: Structure, shore: List<Spot> }

// Each stretch has its spots in order, from the side that she comes from.
pub data Country { ground: Ground, stretches: List<List<Spot>>, barriers: List<Barrier> }

// A country in the making, while each stretch is still flat.
data Outline {
  profile: Profile,
  lanes: List<List<Spot>>,
  floors: [Int; spot_count],
  stretch_of: [Int; spot_count] = [0; spot_count],
}

// The order in which these steps use the dice decides every wild hill.
pub fn Country.roll(edit dice: Dice, profile: Profile, heading: Direction) -> Country {
  var outline = Outline { profile, lanes: lanes(heading), floors: [profile[0]; spot_count] }
  var barriers = List<Barrier>()
  for stretch in 1..profile.size { barriers.push(outline.add_stretch(edit dice, stretch)) }
  outline.add_lake_and_crag(edit dice)

  // The lake or the crag may have taken part of a shore.
  stretches = outline.stretches()
  for edit barrier in barriers {
    barrier.shore.retain(spot => stretches.any(stretch => stretch.has(spot)))
  }

  Country { ground: with_knolls(edit dice, outline.floors), stretches, barriers }
}

// The map as lanes that run the way that she travels.
fn lanes(heading: Direction) -> List<List<Spot>> {
  forward = if heading.down == 0 {
    List.filled_by(grid.rows, row => grid.spots.filter(spot => spot.row == row))
  } else {
    List.filled_by(grid.columns, column => grid.spots.filter(spot => spot.column == column))
  }

  if heading is :east | :south { forward } else { forward.map(lane => lane.reversed()) }
}

fn Outline.lane_length(self) -> Size { @lanes[0].size }

// Draws a barrier across the lanes, and gives all that's beyond it to this stretch.
fn Outline.add_stretch(edit self, edit dice: Dice, stretch: Size) -> Barrier {
  (near, far) = (@profile[stretch - 1], @profile[stretch])
  (is_creek, length) = (near == far, @lane_length())

  // A barrier strays by less than half a stretch, so that it can't cross the next.
  leeway = length / (2 * @profile.size + 1)
  line = wandering_line(edit dice, @lanes.size, stretch * length / @profile.size, leeway)
  var shore = List<Spot>()
  for i, lane in @lanes {
    creek_width = if is_creek { dice.between(1, length / lane_tiles_per_creek_tile) } else { 0 }
    far_side = line[i] + creek_width
    for at in line[i]..length {
      @floors[lane[at].index()] = if at < far_side { water_level } else { far }
      @stretch_of[lane[at].index()] = stretch
    }

    if near <= far { shore.push(lane[line[i] - 1]) }
    if far <= near { shore.push(lane[far_side]) }
  }

  Barrier { needs: if is_creek { :bridge } else { :ramp }, shore }
}

// Where a barrier crosses each lane. It moves by at most a tile at a time, so it has no gaps.
fn wandering_line(edit dice: Dice, lane_count: Size, middle: Int, leeway: Int) -> List<Int> {
  var line = List<Int>(), at = middle + dice.between(-leeway, leeway), drift = dice.between(-1, 1)
  for _ in 0..lane_count {
    line.push(at)
    if dice.one_in(2) { drift = dice.between(-1, 1) }
    if (at + drift - middle).abs() > leeway { drift = 0 }
    at += drift
  }

  line
}

// Every hill has a lake, and one with no other cliff has a crag. Both lie to one side of her way.
fn Outline.add_lake_and_crag(edit self, edit dice: Dice) {
  sides = (@lanes[0] + @lanes[@lanes.size - 1]).filter(spot => @floors[spot.index()] == lowland)
  @replace_lowland(patch(edit dice, dice.pick(sides)), water_level)
  if @profile.all(floor => floor == lowland) {
    @replace_lowland(patch(edit dice, dice.pick(sides)), lowland + cliff_height)
  }
}

// Gives a new floor to those of the spots that are lowland.
fn Outline.replace_lowland(edit self, spots: [Spot], floor: Int) {
  for spot in spots {
    if @floors[spot.index()] == lowland { @floors[spot.index()] = floor }
  }
}

// A rough disc, which the edge of the map may cut short.
fn patch(edit dice: Dice, center: Spot) -> List<Spot> {
  size = dice.between(2, 5)
  var spots = List<Spot>()
  for spot in grid.spots {
    (across, down) = (spot.column - center.column, spot.row - center.row)
    if across * across + down * down <= size + dice.between(-1, 1) { spots.push(spot) }
  }

  spots
}

// The land of each stretch, leaving out its water and any crag.
fn Outline.stretches(self) -> List<List<Spot>> {
  var stretches = List.filled(@profile.size, List<Spot>())
  for at in 0..@lane_length() {
    for lane in @lanes {
      (spot, stretch) = (lane[at], @stretch_of[lane[at].index()])
      if @floors[spot.index()] == @profile[stretch] { stretches[stretch].push(spot) }
    }
  }

  stretches
}

// Whether there's enough of each to be seen: water, slopes and cliffs.
pub fn is_varied(terrain: Ground) -> Bool {
  var climbs = List<Int>()
  for from in grid.spots.filter(spot => terrain.at(spot).is_firm()) {
    for to in from.neighbors() {
      climbs.push(terrain.at(to).height() - terrain.at(from).height())
    }
  }

  terrain.tiles.count(tile => tile.surface() is :water) >= 6
    and climbs.count(climb => climb == 1) >= 15
    and climbs.count(climb => climb > 1) >= 5
}

// Raises the land by up to two levels. It stays low beside water, so that a bridge can be reached,
// and at the foot of a cliff, so that the cliff stays one.
fn with_knolls(edit dice: Dice, floors: [Int; spot_count]) -> Ground {
  var rises = [0; spot_count]
  for _ in 0..dice.between(4, 6) {
    (top, reach) = (dice.pick(grid.spots), dice.between(2, 4))
    for i, spot in grid.spots {
      rises[i] = max(rises[i], (reach + 1 - spot.distance(top)) / 2)
    }
  }

  var terrain = Ground { tiles: [Tile { rock: water_level }; spot_count] }
  for i, spot in grid.spots {
    if floors[i] == water_level { continue }
    is_low = spot.neighbors().any(next => {
      floors[next.index()] == water_level or floors[next.index()] > floors[i]
    })

    terrain.tiles[i].rock = floors[i] + if is_low { min(rises[i], 1) } else { rises[i] }
  }

  terrain
}
