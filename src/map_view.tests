import server/scenarios
import ./chamber { Plumbing, Vent }
import ./helpers { strip_game, yard_after }
import ./hill { Hill }
import ./layout { Layout }
import ./levels
import ./screens { bold_heights, tile_at }
import ./window { right_key, terminals, up_key, with_window }

// The part of the yard in which things happen.
fn corner(game: Game) -> Text {
  var frame = Frame.new((20, 4))
  draw(edit frame, game, Map(), 0)
  frame.text().lines().join("\n")
}

test "while she stands on A, B bubbles below a cliff" {
  expect corner(yard_after("d.")) == """
     ● 1╭──╮   1   1▌  3
        ╰──╯        ▌
       1 @A1   1 °B1▌≡≡3
                    ▌
    """
}

test "when B erupts below a cliff, its mud flows north, and the cliff is gone" {
  expect corner(yard_after("d..")) == """
     ● 1╭──╮   1≈≈≈2   3
        ╰──╯    ≈≈≈≈
       1 @A1   1≈▲B2 ≡≡3
                ≈↑≈≈
    """
}

test "a vent doesn't hide a height of two digits" {
  var frame = Frame.new((4, 2))
  (spot, tile) = (Spot { column: 0, row: 0 }, Tile { rock: 9, mud: 3 })
  draw_height(edit frame, spot, tile, true)
  draw_vent(edit frame, Sighting { name: 'A', spot, sign: :quiet }, tile, 0)
  expect frame.text().contains("12") and frame.text().contains("A")
}

test "a mark doesn't hide a height, whether that has one digit or two" {
  (mark, symbol) = each((Mark.whole, '×'), (:partial, '?'))
  (mud, expected) = each((Size(0), " ·A9/   {symbol}"), (1, " ·A{symbol}/  10"))
  var frame = Frame.new((4, 2))
  (spot, tile) = (Spot { column: 0, row: 0 }, Tile { rock: 9, mud })
  draw_height(edit frame, spot, tile, true)
  draw_mark(edit frame, spot, tile, mark)
  draw_vent(edit frame, Sighting { name: 'A', spot, sign: :quiet }, tile, 0)
  expect frame.text().lines().join("/") == expected
}

test "a cliff is drawn wherever land drops by more than one level" {
  var frame = Frame.new((20, 10))
  draw(edit frame, yard_after(""), Map(), 0)
  expect frame.text().lines()[4..].join("\n") == """
     ● 1 ·C2   1   1▌  3
                    ▌
     ~   ·D3▌·E1╭──╮   3
     ~      ▌   ╰──╯
    ~    ~     1   1▌  3
      ~  ~  ▂▂▂▂▂▂▂▂▌
    """
}

test "an arrow shows each step of a flow" {
  (direction, expected) = each((Direction.north, "↑"), (:east, "→"), (:south, "↓"), (:west, "←"))
  from = Spot { column: 2, row: 2 }
  middle = try from.toward(direction)
  var frame = Frame.new((width, height))
  flow = Flow { passed: [from, middle], end: try middle.toward(direction) }
  draw_flow(edit frame, flow, yard_after("").hill.ground)
  expect frame.text().words().list() == [expected, expected]
}

data Cell { symbol: Char, color: Color, is_bold: Bool }
data Picture { rows: List<List<Cell>> }

fn Picture.of(game: Game, marks: Marks = Map()) -> Picture {
  var frame = Frame.new((width, height))
  draw(edit frame, game, marks, 0)
  Picture { rows: frame.runs().map(runs => runs.flat_map(cells_of)) }
}

fn cells_of(run: tui.Run) -> List<Cell> {
  run.text.char_list()
    .map(symbol => Cell { symbol, color: run.style.color, is_bold: run.style.bold })
}

fn Picture.cell(self, spot: Spot, across: Int, down: Int = 0) -> Cell {
  @rows[spot.row * 2 + down][spot.column * 4 + across]
}

test "a height is bold and white only if she can walk there" {
  picture = Picture.of(strip_game("1A 3. 1@ 2. 3. ~~ 3!"))
  for column in 0..grid.columns {
    digit = picture.cell(Spot { column, row: 0 }, 3)
    expect (digit.color == palette.chalk) == (column is 2..=4)
    expect digit.is_bold == (column is 2..=4)
  }
}

test "both digits of a height are bold, or neither" {
  is_reachable = each(false, true)
  var frame = Frame.new((4, 2))
  draw_height(edit frame, Spot { column: 0, row: 0 }, Tile { rock: 9, mud: 3 }, is_reachable)
  digits = frame.runs()[1].flat_map(cells_of).filter(cell => cell.symbol.is_digit())
  expect digits.map(digit => digit.is_bold) == [is_reachable, is_reachable]
}

test "on every terminal, the ramp and the notebook turn bold once the mud dries" with scenarios {
  notebook = (13, 5)
  cut_off = Set.of([(8, 3), (7, 4), (8, 4), (8, 5), notebook])
  with_window(each(terminals), (edit window) => {
    _ = window.press("1")
    at_first = bold_heights(window.frame())
    expect at_first.size == 48 and not at_first.has(notebook)

    expect window.press(up_key + right_key.repeat(3) + " ".repeat(8)).contains("Turn 12")
    expect not bold_heights(window.frame()).has_any(cut_off)
    _ = window.press(" ")
    expect bold_heights(window.frame()).has_all(cut_off)
  })
}

fn Picture.check_tile(self, spot: Spot, game: Game, is_reachable: Bool) {
  tile = game.hill.ground.at(spot)
  digit = @cell(spot, 3)
  if tile.height() > 0 {
    expect "{digit.symbol}" == "{tile.height()}"
  } else {
    expect not digit.symbol.is_digit()
  }

  expect (digit.color == palette.chalk) == is_reachable
  expect digit.is_bold == is_reachable

  // A cliff along the south edge can hide the texture.
  texture = @cell(spot, 2, 1).symbol
  if texture != '▂' {
    expect (texture == '≈') == (tile.wet_turns > 0)
    expect (texture == '·') == (tile.mud > 0 and tile.wet_turns == 0)
  }

  // She hides the notebook or a stone that she's standing on.
  occupant = @cell(spot, 1).symbol
  expect (occupant == '@') == (spot == game.geologist)
  expect (occupant == '≡') == (spot == game.notebook and spot != game.geologist)
  expect (occupant == '●') == (game.stones.has(spot) and spot != game.geologist)
}

test "the map matches the game, on every turn of every solution" {
  level = levels.all[each(0..levels.all.size)]
  var game = level.start()
  for action in level.solution {
    game.play(action)
    picture = Picture.of(game)
    reachable = game.reachable()
    for row in 0..grid.rows {
      for column in 0..grid.columns {
        spot = Spot { column, row }
        picture.check_tile(spot, game, reachable.has(spot))
      }
    }

    for vent in notes.sightings(game) {
      expect picture.cell(vent.spot, 2).symbol == vent.name
      expect (picture.cell(vent.spot, 1).symbol == '°') == (vent.sign is :bubbling)
      expect (picture.cell(vent.spot, 1).symbol == '▲') == (vent.sign is :erupting)
    }
  }
}

test "a mark shows on any tile, and takes the place of nothing but its texture" {
  (mark, symbol) = each((Mark.whole, '×'), (:partial, '?'))
  level = levels.all[each(0..levels.all.size)]
  var game = level.start()
  for action in level.solution {
    game.play(action)
    (plain, marked) = (Picture.of(game), Picture.of(game, Map.of(grid.spots, spot => (spot, mark))))
    for down, row in marked.rows {
      for across, cell in row {
        if across % 4 == 3 and down % 2 == 1 {
          expect cell.symbol == symbol and plain.rows[down][across].symbol is ' ' | '≈' | '▂' | '╯'
        } else {
          expect cell == plain.rows[down][across]
        }
      }
    }
  }
}

const crowded = Spot { column: 1, row: 1 }

type Occupant = nothing | vent | notebook

// On the second turn, mud runs east from the crowded spot, whether the vent is on it or north of
// it.
fn crowded_game(tile: Tile, cliffs: [Direction], occupant: Occupant) -> Game {
  var terrain = Ground { tiles: [Tile { rock: tile.rock, mud: tile.mud + 1 }; grid.spot_count] }
  terrain.tiles[crowded.index()] = tile
  for direction in Direction.all {
    next = crowded.toward(direction) else panic("the crowded spot is on an edge")
    if cliffs.has(direction) { terrain.tiles[next.index()].mud += 1 }
    if direction is :east {
      terrain.tiles[next.index()] = Tile { rock: ground.sinkhole_level }
    }
  }

  spot = if occupant is :vent { crowded } else { Spot { column: 1, row: 0 } }
  plumbing = Plumbing { capacity: 1, inflow: 1, vents: [Vent { name: 'A', spot, resistance: 0 }] }
  Game.new(Layout {
    hill: Hill.new(terrain, [plumbing], 1),
    start: Spot { column: 9, row: 0 },
    notebook: if occupant is :notebook { crowded } else { Spot { column: 9, row: 7 } },
    stones: [],
  })
}

test "a tile shows ≈ just when it's wet, and all else that's on it too" {
  tile = Tile { rock: each(2, 9), mud: 1, wet_turns: each(0, 3) }
  (has_west, has_south) = (each(false, true), each(false, true))
  cliffs =
    Direction.all.filter(side => (side is :west and has_west) or (side is :south and has_south))
  occupant = each(Occupant.all)
  var game = crowded_game(tile, cliffs, occupant), marks: Marks = Map()
  for _ in 0..each(0..3) { game.play(:wait) }
  if each(false, true) { marks[crowded] = each(Mark.all) }

  picture = Picture.of(game, marks)
  shown = List.filled_by(8, i => "{picture.cell(crowded, i % 4, i / 4).symbol}").join("")
  expect shown.contains("≈") == (tile.wet_turns > 0)
  expect shown.contains("{tile.height()}")
  expect shown.contains(["·A", "°A", "▲A"][game.turn]) == (occupant is :vent)
  expect shown.contains("≡≡") == (occupant is :notebook)
  expect shown.contains("→") == (game.turn == 2)
  expect (shown.contains("▌") or shown.contains("▙")) == has_west
  expect (shown.contains("▂") or shown.contains("▙")) == has_south
  for _, mark in marks { expect shown.contains(mark_symbol(mark)) }
}

test "on every terminal, a vent between two cliffs shows ≈ until it's dry" with scenarios {
  with_window(each(terminals), (edit window) => {
    expect tile_at(window.press("8282\r" + " ".repeat(6)), (4, 6)) == "▌·C3▙▂≈▂".char_list()
    expect tile_at(window.press("  "), (4, 6)) == "▌·C3▙▂▂▂".char_list()
  })
}
