// Two ways to try to win a hill without redirecting any mud.
import ./game { Game }
import ./grid { Direction, Spot }
import ./ground { Ground }
import ./hill { Hill }
import ./levels { Level }

// Waiting never opens a way, and if it uses up the mud, the introduction has warned her.
pub fn check_waiting(level: Level) {
  var game = level.start(), earlier = List<Hill>()

  // Once the hill is as it was on an earlier turn, it can only repeat itself.
  loop {
    expect not game.reachable().has(game.notebook)
    game.play(:wait)
    if earlier.has(game.hill) { break }
    earlier.push(game.hill)
  }

  if game.hill.is_spent() {
    expect ["running out of mud", "mud may run out"].any(
      words => level.introduction.contains(words)
    )
  }
}

// Where she could be after one more step or wait, if she's at any of these spots.
fn within_a_step(spots: Set<Spot>, terrain: Ground) -> Set<Spot> {
  var next = copy spots
  for from in spots {
    for direction in Direction.all {
      to = from.toward(direction) else continue
      if terrain.at(to).is_firm() and not terrain.is_cliff(from, to) { next.add(to) }
    }
  }

  next
}

// A way could open a piece at a time, and never be whole on any one turn. Returns the number of
// spots that she could get to.
pub fn check_timing_fails(game: Game) -> Size {
  var hill = game.hill, spots = Set.of([game.geologist]), earlier = List<(Hill, Set<Spot>)>()
  while not earlier.has((hill, spots)) {
    earlier.push((hill, spots))
    spots = within_a_step(spots, hill.ground)
    expect not spots.has(game.notebook)
    hill.take_turn(game.stones)
  }

  spots.size
}
