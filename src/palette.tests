import colors { ColorSupport }
import extra/tui { Frame, Pane }
import ./forecast { Mark }
import ./game { Game }
import ./grid { Spot }
import ./ground { Ground, Tile }
import ./helpers { solutions }
import ./hill { Hill }
import ./layout { Layout }
import ./map_view
import ./player { Player }

// The text that a terminal with these colors would draw in the color of its own background.
fn hidden_text(frame: Frame, support: ColorSupport) -> Text {
  var hidden = ""
  for runs in frame.runs() {
    var terminal = Pane.new(80, 1, 0)
    _ = terminal.push(tui.format_runs(runs, support).bytes)
    for run in terminal.row(0) {
      if run.style.color == run.style.background { hidden.add(run.text.trim()) }
    }
  }

  hidden
}

test "ripples and dried mud show on a terminal with 16 colors" {
  var player = Player.new()
  expect hidden_text(player.press("1wddd......"), :ansi16) == ""
}

const supports: List<ColorSupport> = [:ansi16, :ansi256, :true_color]

test "no terminal hides anything, on any page or any turn of a solution" {
  number = each(0..solutions.size)
  var player = Player.new()
  for key in "??{number + 1}ttt{solutions[number]}q".chars {
    frame = player.press("{key}")
    for support in supports { expect hidden_text(frame, support) == "" }
  }
}

// Stairs of one kind of tile, with a cliff below each step, on both sides of a creek.
fn stairs(rock: ground.RockLevel, wet_turns: Size) -> Game {
  var terrain = Ground { tiles: [Tile { rock: ground.water_level }; grid.spot_count] }
  for column in 0..grid.columns {
    base = min(rock, column + 1)
    for row in [0, 3] {
      terrain.tiles[row * grid.columns + column] = Tile {
        rock: base,
        mud: column + 1 - base,
        wet_turns,
      }

      terrain.tiles[(row + 1) * grid.columns + column] = Tile { rock: 9, mud: 9, wet_turns: 1 }
    }
  }

  Game.new(Layout {
    hill: Hill.new(terrain, [], 0),
    start: Spot { column: 0, row: 0 },
    notebook: Spot { column: 0, row: 7 },
    stones: [],
  })
}

test "no terminal hides anything on rock or mud of any height, wet or dry, in reach or not" {
  var frame = Frame.new((map_view.width, map_view.height))
  mark = each(Mark.all)
  marks = each(Map<Spot, Mark>(), Map.of(grid.spots, spot => (spot, mark)))
  map_view.draw(edit frame, stairs(each(0, 9), each(0, 1)), marks, 0)
  for support in supports { expect hidden_text(frame, support) == "" }
}
