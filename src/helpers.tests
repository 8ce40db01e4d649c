import ./game { Action, Game }
import ./grid
import ./layout { ChamberPlan, Layout }

// Everything is close to the start, so that a few random moves meet it all.
const yard = """
  1* () 1. 1. 3. 3. 3. 3. 3. 3. 3. 3. 3.
  1@ 1A 1. 1B 3! 3. 3. 3. 3. 3. 3. 3. 3.
  1* 2C 1. 1. 3. 3. 3. 3. 3. 3. 3. 3. 3.
  ~~ 3D 1E () 3. 3. 3. 3. 3. 3. 3. 3. 3.
  ~~ ~~ 1. 1. 3. 3. 3. 3. 3. 3. 3. 3. 3.
  3. 3. 3. 3. 3. 3. 3. 3. 3. 3. 3. 3. 3.
  3. 3. 3. 3. 3. 3. 3. 3. 3. 3. 3. 3. 3.
  3. 3. 3. 3. 3. 3. 3. 3. 3. 3. 3. 3. 3.
  """

pub fn yard_game() -> Game {
  plans = [
    ChamberPlan { vents: "AB", capacity: 2 },
    ChamberPlan { vents: "ECD", capacity: 5, inflow: 2 },
  ]

  Game.new(Layout.read(yard, plans, 40))
}

// A lake, but for this strip of tiles along its north edge. `chambers` has a word for each, which
// lists its vents.
pub fn strip_game(tiles: Str, chambers: Str = "A") -> Game {
  strip = tiles + " ~~".repeat(grid.columns - tiles.words().count())
  lake = ("\n" + "~~ ".repeat(grid.columns)).repeat(grid.rows - 1)
  plans = chambers.words().map(vents => ChamberPlan { vents, capacity: 1 })
  Game.new(Layout.read(strip + lake, plans, 9))
}

// Moves are written as the keys that make them: w, a, s and d walk, e moves a stone, and . waits.
pub fn actions(keys: Str) -> List<Action> {
  keys.char_list().map(key => match key {
    'w' => Action.walk(:north)
    'd' => :walk(:east)
    's' => :walk(:south)
    'a' => :walk(:west)
    'e' => :stone
    '.' => :wait
    else => panic("that key isn't a move")
  })
}

pub fn yard_after(keys: Str) -> Game {
  var game = yard_game()
  for action in actions(keys) { game.play(action) }
  game
}

// The shortest known way to win each hill.
pub const solutions: List<Text> = [
  "wddd......ddddsddddds",
  "...ddewddwesssssa.......wwddddddddd",
  "ddewwessssss.wwa.....ddddddwwwdddwdd",
  "dsewwwwddddddsaedwaassssaas.wwwwwddddddddd",
  ".wddddd.awwwaawaaeddsseddssd....sasddsewaaewwd.........dwwwdddddd",
  "ddedddsewwdewwwwd.esaaaa..ddddddssddd",
  "..dsewwwedsssss......wwwwwaedddddesssesssa.wwddewwwddsdwdds.saasssdd",
]
