import ./levels
import ./moves { actions }
import ./notes

fn spot_of(game: Game, name: Char) -> Spot {
  notes.sightings(game).first_where(vent => vent.name == name)?.spot else panic("no such vent")
}

// `vents` has the rivals, and then the builder.
fn crossing(game: Game, vents: Str, from: Spot, to: Spot) -> Crossing {
  spots = vents.char_list().map(name => spot_of(game, name))
  Crossing {
    needs: :ramp,
    builder: spots[spots.size - 1],
    rivals: spots[..spots.size - 1],
    from,
    to,
  }
}

test "the solver matches par on the first hill, and finds nothing in fewer turns" {
  game = levels.all[0].start()
  ramp = crossing(game, "AB", game.geologist, game.notebook)
  solution = try solve(game, [ramp], 120)
  expect wins(game, solution.actions) and solution.actions.size == 21
  expect solution.stages == [Stage { crossing: ramp, stood_on: spot_of(game, 'A') }]
  expect solve(game, [ramp], 20) is none
}

test "on the third hill, the solver finds that the far ramp has to be built from the near bank" {
  game = levels.all[2].start()
  far_bank = Spot { column: 8, row: 4 }
  crossings = [
    crossing(game, "CD", game.geologist, far_bank),
    crossing(game, "EAB", far_bank, game.notebook),
  ]
  solution = try solve(game, crossings, 120)
  expect wins(game, solution.actions) and solution.actions.size <= 36
  expect solution.stages.map(stage => (stage.crossing.builder, stage.capped.size))
    == [(spot_of(game, 'B'), 1), (spot_of(game, 'D'), 0)]
}

test "moves win only if none is refused, and the last reaches the notebook" {
  (game, solution) = (levels.all[0].start(), levels.all[0].solution)
  expect wins(game, solution)
  expect not wins(game, []) and not wins(game, solution[..solution.size - 1])
  expect not wins(game, actions("a") + solution) and not wins(game, solution + actions("."))
}

test "waits that aren't needed are left out" {
  game = levels.all[0].start()
  padded = actions(".....wddd.......dddd...sddddds")
  expect wins(game, padded)
  expect without_idle_waits(game, padded) == levels.all[0].solution
}
