import ./attempt { Attempt }
import ./game { Action }
import ./model
import ./patience

test "every hill can be won in par" {
  number = each(0..all.size)
  var game = all[number].start()
  expect game.hill.ground.at(game.geologist).is_firm()
  for action in all[number].solution { game.play(action) }
  expect game.is_won() and game.turn == all[number].par()
  expect game.turn == [21, 35, 36, 42, 65, 37, 68][number]
}

test "waiting never opens a way to the notebook, or uses up the mud unannounced" {
  patience.check_waiting(all[each(0..all.size)])
}

test "no timing of her steps opens a way, if she leaves the mud alone" {
  // A search that never left the start would show nothing.
  expect patience.check_timing_fails(all[each(0..all.size)].start()) > 20
}

test "every hill agrees with the model, on its solution" {
  level = all[each(0..all.size)]
  model.check_against_model(level.start(), level.solution)
}

test "every hill agrees with the model after she strays from its solution" (
  choice: u8,
  followed: u8,
  strayed: List<Action>,
) {
  level = all[choice % all.size]
  model.check_against_model(level.start(), level.solution.first_items(followed) + strayed)
}

test "on every hill, her notes only link vents that are in one plan" (
  followed: u8,
  strayed: List<Action>,
) {
  for level in all {
    var attempt = Attempt.new(level.start())
    for action in level.solution.first_items(followed) + strayed {
      attempt.play(action) catch _ {}
    }

    for group in attempt.links.groups {
      expect level.chambers.any(plan => group.all(name => plan.vents.contains("{name}")))
    }
  }
}
