import runtime
import sim
import tasks
import ./game { Game }
import ./helpers { strip_game }
import ./levels
import ./notes

test "a map gives each tile's height, and where everything starts" {
  game = strip_game("1* () 9! 2@ ~~ 3A 4*")
  expect game.hill.ground.tiles[..7].map(tile => tile.rock) == [1, -1, 9, 2, 0, 3, 4]
  expect game.geologist.index() == 3 and game.notebook.index() == 2
  expect game.stones.map(stone => stone.index()) == [0, 6]
}

test "a plan lists its vents from the least resistant to the most" {
  vents = strip_game("1A 1B 1C 1@ 1!", "CAB").hill.plumbing()[0].vents
  expect vents.map(vent => (vent.name, vent.spot.index(), vent.resistance))
    == [('C', 2, 0), ('A', 0, 1), ('B', 1, 2)]
}

fn accepted(tiles: Str, chambers: Str) -> Game? {
  sim.allow_panics(1)
  tasks.isolated(() => some(strip_game(tiles, chambers))) catch _ { none }
}

// The message of the panic that a mistake causes.
fn complaint(tiles: Str, chambers: Str) -> Text {
  expect accepted(tiles, chambers) is none
  "{(runtime.last_stop() else panic("there was no panic")).message}"
}

test "a mistake in a map or its plans stops the program" {
  expect complaint("1@ 1! 1A\n", "A").contains("rows")
  expect complaint("1@ 1! 1A 1", "A").contains("two characters")
  expect complaint("1@ 1! xA", "A").contains("a digit")
  expect complaint(each("1@ 1A", "1@ 1@ 1! 1A", "1@ 1!"), "A").contains("missing")
  expect complaint("1@ 1! 1A 1B", each("A", "AB B")).contains("exactly one chamber")
}

test "two chambers can't share a name, even one that isn't a capital letter" {
  expect complaint("1@ 1! 1A 1b", "Ab b").contains("capital letter")

  // A hill refuses that too, even if it didn't come from a map.
  terrain = strip_game("1@ 1! 1A").hill.ground
  vent = Vent { name: 'b', spot: Spot { column: 2, row: 0 }, resistance: 0 }
  pipes = Plumbing { capacity: 1, inflow: 1, vents: [vent] }
  sim.allow_panics(1)
  _ = tasks.isolated(() => Hill.new(terrain, [pipes, pipes], 9)) catch _ {}
  expect "{(try runtime.last_stop()).message}".contains("the same name")
}

test "an unknown occupant, a start in the water or a vent that's listed twice stops the program" {
  expect complaint("1@ 1! 1A 1b", "A").contains("capital letter")
  expect complaint("~@ 1! 1A", "A").contains("a digit")
  expect complaint("1@ 1! 1A", "AA").contains("exactly one chamber")
}

// Writes a tile of a game's start back in the map's notation.
fn notation_of(game: Game, spot: Spot) -> Text {
  rock = game.hill.ground.at(spot).rock
  if rock == ground.sinkhole_level { return "()" }
  if rock == ground.water_level { return "~~" }
  vent = notes.sightings(game).first_where(seen => seen.spot == spot)
  "{rock}{vent?.name else if game.stones.has(spot) { '*' } else { '.' }}"
}

test "a tile is either refused, or read as just what was written" {
  symbols = "019~().*@!ABb#".char_list()
  tile = "{symbols[each(0..symbols.size)]}{symbols[each(0..symbols.size)]}"
  game = accepted("{tile} 1@ 1! 1A", if tile.ends_with("B") { "AB" } else { "A" })
  if game is some(start) {
    expect notation_of(start, Spot { column: 0, row: 0 }) == tile
  }
}

test "plans are accepted just when they list each vent on the map once, and nothing else" {
  plans = each("", "A", "B", "@", "*") + each("", " ") + each("A", "B") + each("", "A", " B", "!")
  expect (accepted("1@ 1! 1* 1A 1B", plans) is not none) == (plans.replace(" ", "") is "AB" | "BA")
}

test "a map is written as it was read" {
  level = levels.all[each(0..levels.all.size)]
  game = level.start()
  var occupants = Map.of(notes.sightings(game), vent => (vent.spot, vent.name))
  (occupants[game.geologist], occupants[game.notebook]) = ('@', '!')
  for stone in game.stones { occupants[stone] = '*' }
  expect write_map(game.hill.ground, occupants) == level.map
}
