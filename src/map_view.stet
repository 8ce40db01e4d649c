// Draws a hill from above. A tile has a texture, and cliffs along its west and south edges. Over
// those go whatever stands there, its height of one or two digits, an arrow where mud has just run,
// a mark where mud would land, and a ≈ if it's wet. `Slot` says which cells each of them gets.
import extra/tui { Color, Frame, Style }
import ./forecast { Mark, Marks }
import ./game { Game }
import ./grid { Direction, Spot }
import ./ground { Flow, Ground, Tile }
import ./notes { Sighting }
import ./palette

const tile_width = 4
const tile_height = 2
pub const width = grid.columns * tile_width
pub const height = grid.rows * tile_height

// A cell of a tile, as the number of cells across and down from its upper left.
type Offset = (Int, Int)

// No two slots share a cell, so none hides another, whatever the order of drawing. They only cover
// texture and cliffs, and they leave the lower left cell free, which shows either cliff or both.
//
//     with one digit    with two
//        . O O H        W O O M
//        . A W M        . A H H
//
// The occupant is a vent's mouth and name, or the notebook. A stone takes the first of those two
// cells, and so does she, on top of all else.
table Slot | with_one_digit: Offset | with_two_digits: Offset {
  occupant | (1, 0)                 | (1, 0)
  height   | (3, 0)                 | (2, 1)
  arrow    | (1, 1)                 | (1, 1)
  wetness  | (2, 1)                 | (0, 0)
  mark     | (3, 1)                 | (3, 0)
}

fn Slot.on(self, tile: Tile) -> Offset {
  if tile.height() < 10 { @with_one_digit } else { @with_two_digits }
}

const bubbles = ["°", "o", "O", "o"]
const ripples = ["~   ", " ~  ", "  ~ ", " ~  "]

// `beat` counts the frames of the animation, which has no effect on the game.
pub fn draw(edit frame: Frame, game: Game, marks: Marks, beat: Size) {
  claim before draw_height(_, spot, _, is_reachable) { is_reachable == game.reachable().has(spot) }

  terrain = game.hill.ground
  reachable = game.reachable()
  for row in 0..grid.rows {
    for column in 0..grid.columns {
      spot = Spot { column, row }
      draw_tile(edit frame, spot, terrain.at(spot), beat)
      draw_cliffs(edit frame, spot, terrain)
      draw_wetness(edit frame, spot, terrain.at(spot))
      draw_height(edit frame, spot, terrain.at(spot), reachable.has(spot))
    }
  }

  for flow in game.hill.flows { draw_flow(edit frame, flow, terrain) }
  for spot, mark in marks { draw_mark(edit frame, spot, terrain.at(spot), mark) }
  draw_occupants(edit frame, game, beat)
}

fn put(edit frame: Frame, spot: Spot, offset: Offset, text: Str, style: Style) {
  frame.put(spot.column * tile_width + offset.0, spot.row * tile_height + offset.1, text, style)
}

fn style_on(tile: Tile, color: Color) -> Style {
  background = match tile.surface() {
    :sinkhole => palette.night
    :water => palette.water
    :rock => palette.rock(tile.height())
    :wet_mud => palette.wet_mud
    :dry_mud => palette.dry_mud(tile.height())
  }

  Style { color, background }
}

fn draw_tile(edit frame: Frame, spot: Spot, tile: Tile, beat: Size) {
  wave = beat / 3 + spot.column + spot.row
  (upper, lower, color) = match tile.surface() {
    :sinkhole => ("╭──╮", "╰──╯", palette.pencil)
    :water => (ripples[wave % ripples.size], ripples[(wave + 2) % ripples.size], palette.ripple)
    :rock => ("    ", "    ", palette.night)
    :wet_mud => ("≈≈≈≈", "≈≈≈≈", palette.ember)
    :dry_mud => ("    ", " ·· ", palette.night)
  }

  put(edit frame, spot, (0, 0), upper, style_on(tile, color))
  put(edit frame, spot, (0, 1), lower, style_on(tile, color))
}

fn draw_height(edit frame: Frame, spot: Spot, tile: Tile, is_reachable: Bool) {
  claim before put(_, _, _, _, drawn) { drawn.bold == is_reachable }

  if not is_land(tile) { return }
  color = if is_reachable {
    palette.chalk
  } else if tile.is_firm() {
    palette.night
  } else {
    palette.gold
  }

  style = Style { ..style_on(tile, color), bold: is_reachable }
  put(edit frame, spot, Slot.height.on(tile), "{tile.height()}", style)
}

pub table mark_symbol(mark: Mark) -> Str {
  :whole   => "×"
  :partial => "?"
}

fn draw_mark(edit frame: Frame, spot: Spot, tile: Tile, mark: Mark) {
  put(edit frame, spot, Slot.mark.on(tile), mark_symbol(mark), palette.badge(palette.ember))
}

fn is_land(tile: Tile) -> Bool { tile.height() > ground.water_level }

fn has_cliff(terrain: Ground, spot: Spot, direction: Direction) -> Bool {
  next = spot.toward(direction) else return false
  is_land(terrain.at(spot)) and is_land(terrain.at(next)) and terrain.is_cliff(spot, next)
}

fn draw_cliffs(edit frame: Frame, spot: Spot, terrain: Ground) {
  style = style_on(terrain.at(spot), palette.night)
  has_south_cliff = has_cliff(terrain, spot, :south)
  if has_south_cliff { put(edit frame, spot, (0, 1), "▂▂▂▂", style) }
  if has_cliff(terrain, spot, :west) {
    put(edit frame, spot, (0, 0), "▌", style)
    put(edit frame, spot, (0, 1), if has_south_cliff { "▙" } else { "▌" }, style)
  }
}

// Cliffs and the other slots can hide all of a tile's texture, so wet mud has a slot of its own.
fn draw_wetness(edit frame: Frame, spot: Spot, tile: Tile) {
  if tile.surface() is not :wet_mud { return }
  put(edit frame, spot, Slot.wetness.on(tile), "≈", style_on(tile, palette.ember))
}

pub table arrow(direction: Direction) -> Str {
  :north => "↑"
  :east  => "→"
  :south => "↓"
  :west  => "←"
}

fn draw_flow(edit frame: Frame, flow: Flow, terrain: Ground) {
  course = flow.passed + [flow.end]
  for i, spot in flow.passed {
    tile = terrain.at(spot)
    style = Style { ..style_on(tile, palette.gold), bold: true }
    for direction in Direction.all {
      if spot.toward(direction) == course[i + 1] {
        put(edit frame, spot, Slot.arrow.on(tile), arrow(direction), style)
      }
    }
  }
}

// These share a slot, so the order decides which shows.
fn draw_occupants(edit frame: Frame, game: Game, beat: Size) {
  terrain = game.hill.ground
  for vent in notes.sightings(game) { draw_vent(edit frame, vent, terrain.at(vent.spot), beat) }
  for stone in game.stones { draw_badge(edit frame, stone, terrain, "●", palette.chalk) }
  draw_badge(edit frame, game.notebook, terrain, "≡≡", palette.gold)
  draw_badge(edit frame, game.geologist, terrain, "@", palette.sky)
}

fn draw_badge(edit frame: Frame, spot: Spot, terrain: Ground, symbol: Str, color: Color) {
  put(edit frame, spot, Slot.occupant.on(terrain.at(spot)), symbol, palette.badge(color))
}

fn draw_vent(edit frame: Frame, vent: Sighting, tile: Tile, beat: Size) {
  mouth = match vent.sign {
    :bubbling => bubbles[beat % bubbles.size]
    :erupting => "▲"
    :quiet | :covered | :rattling | :knocking => "·"
  }

  style = if vent.sign is :quiet | :covered {
    palette.ink(palette.chalk, bold: true)
  } else {
    palette.badge(palette.of_sign(vent.sign))
  }

  put(edit frame, vent.spot, Slot.occupant.on(tile), "{mouth}{vent.name}", style)
}
