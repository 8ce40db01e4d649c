import ./attempt { Attempt }
import ./game { Action }
import ./grid { Direction, Spot }
import ./ground { Ground }
import ./helpers { solutions }
import ./hill { Hill }
import ./model

test "every hill can be won in par" {
  number = each(0..all.size)
  var game = all[number].start()
  expect game.hill.ground.at(game.geologist).is_firm()
  for action in actions(solutions[number]) { game.play(action) }
  expect game.is_won() and game.turn == all[number].par()
  expect game.turn == [21, 35, 36, 42, 65, 37, 68][number]
}

test "waiting never opens a way to the notebook" {
  var game = all[each(0..all.size)].start(), earlier = List<Hill>()

  // Once the hill is as it was on an earlier turn, it can only repeat itself.
  loop {
    expect not game.reachable().has(game.notebook)
    game.play(:wait)
    if earlier.has(game.hill) { break }
    earlier.push(game.hill)
  }
}

// Where she could be after one more step or wait, if she's at any of these spots.
fn within_a_step(spots: Set<Spot>, terrain: Ground) -> Set<Spot> {
  var next = copy spots
  for from in spots {
    for direction in Direction.all {
      to = from.toward(direction) else continue
      if terrain.at(to).is_firm() and not terrain.is_cliff(from, to) { next.add(to) }
    }
  }

  next
}

// A way could open a piece at a time, and never be whole on any one turn.
test "nor does any timing of her steps, if she leaves the mud alone" {
  game = all[each(0..all.size)].start()
  var hill = game.hill, spots = Set.of([game.geologist]), earlier = List<(Hill, Set<Spot>)>()
  while not earlier.has((hill, spots)) {
    earlier.push((hill, spots))
    spots = within_a_step(spots, hill.ground)
    expect not spots.has(game.notebook)
    hill.take_turn(game.stones)
  }

  expect spots.size > 20  // A search that never left the start would show nothing.
}

test "every hill agrees with the model, on its solution" {
  number = each(0..all.size)
  model.check_against_model(all[number].start(), actions(solutions[number]))
}

test "and after straying from it" (choice: u8, followed: u8, strayed: List<Action>) {
  number = choice % all.size
  model.check_against_model(
    all[number].start(),
    actions(solutions[number]).first_items(followed) + strayed,
  )
}

test "on every hill, her notes only link vents that are in one plan" (
  followed: u8,
  strayed: List<Action>,
) {
  for number, level in all {
    var attempt = Attempt.new(level.start())
    for action in actions(solutions[number]).first_items(followed) + strayed {
      attempt.play(action) catch _ {}
    }

    for group in attempt.links.groups {
      expect level.chambers.any(plan => group.all(name => plan.vents.contains("{name}")))
    }
  }
}
