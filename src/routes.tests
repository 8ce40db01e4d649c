import ./helpers { keys_for, strip_game, yard_after }
import ./levels

fn keys_to(game: Game, column: grid.Column, row: grid.Row, most_turns: Int = 99) -> Text? {
  keys_for(try quickest(game, Spot { column, row }, most_turns))
}

test "the quickest route has to be within the limit, and short of any cliff" {
  game = strip_game("1@ 2. 3. 2. 4! ~~ ~~ 1A")
  expect keys_to(game, 0, 0) == "" and keys_to(game, 3, 0, 3) == "ddd"
  expect keys_to(game, 3, 0, 2) is none and keys_to(game, 4, 0) is none
}

test "the quickest route walks up to a wet ramp, and waits there for it to dry" {
  game = yard_after("d..")
  route = try quickest(game, game.notebook, 99)
  expect keys_for(route) == "d..dd"
}

test "a way opens by itself if the mud builds one, however late" {
  var level = levels.all[0]
  expect not may_open_by_itself(level.start(), [])
  expect may_open_by_itself(level.start(), [Spot { column: 3, row: 2 }])
  level.chambers[0].vents = "BA"
  level.chambers[0].capacity = each(1, 40)
  expect may_open_by_itself(level.start(), [])
}

test "none of the seven hills opens by itself" {
  game = levels.all[each(0..levels.all.size)].start()
  expect not may_open_by_itself(game, game.stones)
}
