import ./attempt { Attempt }
import ./game { Action }
import ./helpers { actions, solutions }
import ./hill { Hill }
import ./model

test "every hill can be won in par" {
  number = each(0..all.size)
  var game = all[number].start()
  expect game.hill.ground.at(game.geologist).is_firm()
  for action in actions(solutions[number]) { game.play(action) }
  expect game.is_won() and game.turn == all[number].par
}

test "waiting never opens a way to the notebook" {
  var game = all[each(0..all.size)].start(), earlier = List<Hill>()

  // Once the hill is as it was on an earlier turn, it can only repeat itself.
  loop {
    expect not game.reachable().has(game.notebook)
    game.play(:wait)
    if earlier.has(game.hill) { break }
    earlier.push(game.hill)
  }
}

test "every hill agrees with the model, on its solution" {
  number = each(0..all.size)
  model.check_against_model(all[number].start(), actions(solutions[number]))
}

test "and after straying from it" (choice: u8, followed: u8, strayed: List<Action>) {
  number = choice % all.size
  model.check_against_model(
    all[number].start(),
    actions(solutions[number]).first_items(followed) + strayed,
  )
}

test "on every hill, her notes only link vents that are in one plan" (
  followed: u8,
  strayed: List<Action>,
) {
  for number, level in all {
    var attempt = Attempt.new(level.start())
    for action in actions(solutions[number]).first_items(followed) + strayed {
      attempt.play(action) catch _ {}
    }

    for group in attempt.links.groups {
      expect level.chambers.any(plan => group.all(name => plan.vents.contains("{name}")))
    }
  }
}
