import ./helpers { strip_game, yard_after }

test "each obstacle gives its own reason" {
  expect yard_after("a") fails :edge
  expect yard_after("dw") fails :sinkhole
  expect yard_after("ss") fails :water
  expect yard_after("dddd") fails :too_high
  expect yard_after("dssd") fails :too_low
  expect yard_after("d..dd") fails :wet_mud
}

test "she carries one stone at a time, and a tile holds one" {
  expect yard_after("e") fails :no_stone
  expect yard_after("wesse") fails :stone_in_the_way
  expect yard_after("we").is_carrying
  expect yard_after("wesde").stones == [Spot { column: 0, row: 2 }, Spot { column: 1, row: 1 }]
}

test "standing on one vent builds a ramp at another" {
  game = yard_after("d..d..dd")
  expect game.is_won() and game.turn == 8
  expect yard_after("d..d..dd.") fails :already_won
}

test "a stone keeps a vent shut after she has left" {
  ramp = Spot { column: 3, row: 1 }
  expect yard_after("wesdea").hill.ground.at(ramp).mud == 1
  expect yard_after("wesd.a").hill.ground.at(ramp).mud == 0
}

test "she can reach all that's short of a cliff, water or a sinkhole" {
  game = strip_game("1A 1@ 2. 3. 2. 1. {each("3.", "~~", "()")} 1. 1!")
  expect game.reachable().map(spot => spot.index()).sorted() == [0, 1, 2, 3, 4, 5]
}

test "she's hemmed in only if she can reach neither a vent nor the notebook" {
  expect strip_game("3A 1. 1@ 1. 3!").is_hemmed_in()
  expect not strip_game("3A 1. 1@ 1. 2!").is_hemmed_in()
  expect not strip_game("2A 1. 1@ 1. 3!").is_hemmed_in()
}
