// Looks ahead, to see where she could walk as the mud comes and dries.
import ./game { Action, Game }
import ./grid { Direction, Spot, spot_count }
import ./ground { Ground, water_level }

// A search gives up after this many turns in which it has found nowhere new to stand.
const patience = 24

// For each spot where she could be after some turn, the move that brings her there.
type Arrivals = [Action?; spot_count]

// The quickest walk that keeps out of the mud's way. It supposes that she has no effect on the
// hill, and stepping on a vent may have one, so a move may yet be refused.
pub fn quickest(game: Game, goal: Spot, most_turns: Int) -> List<Action>? {
  var hill = game.hill, turns = List<Arrivals>(), latest: Arrivals = [none; spot_count]
  var most_spots = 0, idle_turns = 0
  latest[game.geologist.index()] = :wait
  if game.geologist == goal { return [] }
  while turns.size < most_turns and idle_turns < patience {
    latest = after_a_move(latest, hill.ground)
    if latest[goal.index()] is not none { return retrace(turns + [latest], goal) }

    hill.take_turn(game.stones)
    for flow in hill.flows {
      for spot in flow.passed + [flow.end] { latest[spot.index()] = none }
    }

    turns.push(latest)
    spots = latest.count(move => move is not none)
    (most_spots, idle_turns) = if spots > most_spots {
      (spots, 0)
    } else {
      (most_spots, idle_turns + 1)
    }
  }

  none
}

// She waits wherever she could already be, so that a route does its waiting as late as it can.
fn after_a_move(before: Arrivals, terrain: Ground) -> Arrivals {
  var after: Arrivals = [none; spot_count]
  for i, to in grid.spots {
    if before[i] is not none {
      after[i] = :wait
    } else if terrain.tiles[i].is_firm() {
      for direction in Direction.all {
        from = to.toward(direction.opposite()) else continue
        if before[from.index()] is not none and not terrain.is_cliff(from, to) {
          after[i] = :walk(direction)
        }
      }
    }
  }

  after
}

fn retrace(turns: [Arrivals], goal: Spot) -> List<Action> {
  var route = List<Action>(), at = goal
  for arrivals in reverse turns {
    move = arrivals[at.index()] else panic("the route has a gap")
    route.push(move)
    if move is :walk(direction) {
      at = at.toward(direction.opposite()) else panic("the route leaves the map")
    }
  }

  route.reversed()
}

// For each spot, whether it's in the region.
pub type Region = [Bool; spot_count]

pub fn only(spot: Spot) -> Region {
  var region = [false; spot_count]
  region[spot.index()] = true
  region
}

// Adds all that she could walk to from the region, if the mud that's there were dry.
pub fn spread(take region: Region, terrain: Ground) -> Region {
  var unexplored = grid.spots.filter(spot => region[spot.index()])
  while unexplored.pop() is some(from) {
    for direction in Direction.all {
      to = from.toward(direction) else continue
      if region[to.index()]
          or terrain.at(to).height() <= water_level
          or terrain.is_cliff(from, to) {
        continue
      }

      region[to.index()] = true
      unexplored.push(to)
    }
  }

  region
}

// Whether some timing of her steps might reach the notebook, if just these spots stayed covered for
// ever. It errs toward yes, since it lets her cross wet mud, and go any distance in a turn.
pub fn may_open_by_itself(game: Game, covered: [Spot]) -> Bool {
  var hill = game.hill, region = spread(only(game.geologist), hill.ground)

  // Once all is as it was on an earlier turn, it can only repeat itself. Remembering a turn twice
  // as late each time finds that without keeping them all.
  var earlier = (hill, region), turn = 0, next_memory = 1
  while not region[game.notebook.index()] {
    hill.take_turn(covered)
    turn += 1
    if not hill.flows.is_empty() { region = spread(region, hill.ground) }
    if hill == earlier.0 and region == earlier.1 { return false }
    if turn == next_memory { (earlier, next_memory) = ((hill, region), 2 * turn) }
  }

  true
}
