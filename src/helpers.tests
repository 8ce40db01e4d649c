import ./game { Action, Game }
import ./grid { Spot }
import ./layout { ChamberPlan, Layout }
import ./levels
import ./moves { actions }
import ./wild

// A tile's column and row as a player would count them, with (1, 1) at the top left.
pub type Place = (Int, Int)

pub fn place_of(spot: Spot) -> Place { (spot.column + 1, spot.row + 1) }

// Everything is close to the start, so that a few random moves meet it all.
const yard = """
  1* () 1. 1. 3. 3. 3. 3. 3. 3. 3. 3. 3.
  1@ 1A 1. 1B 3! 3. 3. 3. 3. 3. 3. 3. 3.
  1* 2C 1. 1. 3. 3. 3. 3. 3. 3. 3. 3. 3.
  ~~ 3D 1E () 3. 3. 3. 3. 3. 3. 3. 3. 3.
  ~~ ~~ 1. 1. 3. 3. 3. 3. 3. 3. 3. 3. 3.
  3. 3. 3. 3. 3. 3. 3. 3. 3. 3. 3. 3. 3.
  3. 3. 3. 3. 3. 3. 3. 3. 3. 3. 3. 3. 3.
  3. 3. 3. 3. 3. 3. 3. 3. 3. 3. 3. 3. 3.
  """

pub fn yard_game() -> Game {
  plans = [
    ChamberPlan { vents: "AB", capacity: 2 },
    ChamberPlan { vents: "ECD", capacity: 5, inflow: 2 },
  ]

  Game.new(Layout.read(yard, plans, 40))
}

// A lake, but for this strip of tiles along its north edge. `chambers` has a word for each, which
// lists its vents.
pub fn strip_game(tiles: Str, chambers: Str = "A") -> Game {
  strip = tiles + " ~~".repeat(grid.columns - tiles.words().count())
  lake = ("\n" + "~~ ".repeat(grid.columns)).repeat(grid.rows - 1)
  plans = chambers.words().map(vents => ChamberPlan { vents, capacity: 1 })
  Game.new(Layout.read(strip + lake, plans, 9))
}

pub fn yard_after(keys: Str) -> Game {
  var game = yard_game()
  for action in actions(keys) { game.play(action) }
  game
}

// The keys that make these moves.
pub fn keys_for(solution: [Action]) -> Text {
  keys = solution.map(action => match action {
    :walk(:north) => "w"
    :walk(:east) => "d"
    :walk(:south) => "s"
    :walk(:west) => "a"
    :stone => "e"
    :wait => "."
  })

  keys.join("")
}

// Turns generated bytes into keys. One that `choices` lists twice comes up twice as often.
pub fn drawn_keys(drawn: [u8], choices: Str) -> Text {
  drawn.map(byte => "{Char(choices[byte % choices.size])}").join("")
}

// Keys for wandering about on a hill, mostly toward the notebook, and looking at the guide.
pub const wandering_keys = "wasddd..eeurt?\r"

// The keys that win each of the seven hills in par.
pub const solutions: List<Text> = levels.all.map(level => keys_for(level.solution))

pub fn wild_solution(number: wild.Number) -> Text { keys_for(wild.level(number).solution) }

// The wild hill with the longest par.
pub const longest_wild = 895
