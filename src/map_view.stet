// Draws a hill from above. A tile's upper row has whatever stands there, and then its height. The
// lower row has its texture. Cliffs are drawn along its west and south edges.
import extra/tui { Color, Frame, Style }
import ./forecast { Mark, Marks }
import ./game { Game }
import ./grid { Direction, Spot }
import ./ground { Flow, Ground, Tile }
import ./notes { Sighting }
import ./palette

const tile_width = 4
const tile_height = 2
pub const width = grid.columns * tile_width
pub const height = grid.rows * tile_height

const bubbles = ["°", "o", "O", "o"]
const ripples = ["~   ", " ~  ", "  ~ ", " ~  "]

// `beat` counts the frames of the animation, which has no effect on the game.
pub fn draw(edit frame: Frame, game: Game, marks: Marks, beat: Size) {
  claim before draw_height(_, spot, _, is_reachable) { is_reachable == game.reachable().has(spot) }

  terrain = game.hill.ground
  reachable = game.reachable()
  for row in 0..grid.rows {
    for column in 0..grid.columns {
      spot = Spot { column, row }
      draw_tile(edit frame, spot, terrain.at(spot), beat)
      draw_cliffs(edit frame, spot, terrain)
      draw_wetness(edit frame, spot, terrain.at(spot))
      draw_height(edit frame, spot, terrain.at(spot), reachable.has(spot))
    }
  }

  for flow in game.hill.flows { draw_flow(edit frame, flow, terrain) }
  for spot, mark in marks { draw_mark(edit frame, spot, terrain.at(spot), mark) }
  for sighting in notes.sightings(game) { draw_vent(edit frame, sighting, beat) }
  for stone in game.stones {
    put(edit frame, stone, (1, 0), "●", palette.badge(palette.chalk))
  }

  put(edit frame, game.notebook, (1, 0), "≡≡", palette.badge(palette.gold))
  put(edit frame, game.geologist, (1, 0), "@", palette.badge(palette.sky))
}

fn put(edit frame: Frame, spot: Spot, offset: (Int, Int), text: Str, style: Style) {
  frame.put(spot.column * tile_width + offset.0, spot.row * tile_height + offset.1, text, style)
}

fn style_on(tile: Tile, color: Color) -> Style {
  background = match tile.surface() {
    :sinkhole => palette.night
    :water => palette.water
    :rock => palette.rock(tile.height())
    :wet_mud => palette.wet_mud
    :dry_mud => palette.dry_mud(tile.height())
  }

  Style { color, background }
}

fn draw_tile(edit frame: Frame, spot: Spot, tile: Tile, beat: Size) {
  wave = beat / 3 + spot.column + spot.row
  (upper, lower, color) = match tile.surface() {
    :sinkhole => ("╭──╮", "╰──╯", palette.pencil)
    :water => (ripples[wave % ripples.size], ripples[(wave + 2) % ripples.size], palette.ripple)
    :rock => ("    ", "    ", palette.night)
    :wet_mud => ("≈≈≈≈", "≈≈≈≈", palette.ember)
    :dry_mud => ("    ", " ·· ", palette.night)
  }

  put(edit frame, spot, (0, 0), upper, style_on(tile, color))
  put(edit frame, spot, (0, 1), lower, style_on(tile, color))
}

fn draw_height(edit frame: Frame, spot: Spot, tile: Tile, is_reachable: Bool) {
  claim before put(_, _, _, _, drawn) { drawn.bold == is_reachable }

  if not is_land(tile) { return }
  color = if is_reachable {
    palette.chalk
  } else if tile.is_firm() {
    palette.night
  } else {
    palette.gold
  }

  // Two digits go on the lower row, where a vent's name can't hide one of them.
  offset = if has_two_digits(tile) { (2, 1) } else { (3, 0) }
  style = Style { ..style_on(tile, color), bold: is_reachable }
  put(edit frame, spot, offset, "{tile.height()}", style)
}

pub table mark_symbol(mark: Mark) -> Str {
  :whole   => "×"
  :partial => "?"
}

// A mark takes whichever corner on the right the height leaves free.
fn draw_mark(edit frame: Frame, spot: Spot, tile: Tile, mark: Mark) {
  offset = if has_two_digits(tile) { (3, 0) } else { (3, 1) }
  put(edit frame, spot, offset, mark_symbol(mark), palette.badge(palette.ember))
}

fn has_two_digits(tile: Tile) -> Bool { tile.height() >= 10 }

fn is_land(tile: Tile) -> Bool { tile.height() > ground.water_level }

fn has_cliff(terrain: Ground, spot: Spot, direction: Direction) -> Bool {
  next = spot.toward(direction) else return false
  is_land(terrain.at(spot)) and is_land(terrain.at(next)) and terrain.is_cliff(spot, next)
}

fn draw_cliffs(edit frame: Frame, spot: Spot, terrain: Ground) {
  style = style_on(terrain.at(spot), palette.night)
  has_south_cliff = has_cliff(terrain, spot, :south)
  if has_south_cliff { put(edit frame, spot, (0, 1), "▂▂▂▂", style) }
  if has_cliff(terrain, spot, :west) {
    put(edit frame, spot, (0, 0), "▌", style)
    put(edit frame, spot, (0, 1), if has_south_cliff { "▙" } else { "▌" }, style)
  }
}

// Cliffs and what's drawn later can hide all of a tile's texture. So wet mud takes back one cell,
// which only part of a cliff's line could want.
fn draw_wetness(edit frame: Frame, spot: Spot, tile: Tile) {
  if tile.surface() is not :wet_mud { return }
  offset = if has_two_digits(tile) { (0, 0) } else { (2, 1) }
  put(edit frame, spot, offset, "≈", style_on(tile, palette.ember))
}

pub table arrow(direction: Direction) -> Str {
  :north => "↑"
  :east  => "→"
  :south => "↓"
  :west  => "←"
}

fn draw_flow(edit frame: Frame, flow: Flow, terrain: Ground) {
  course = flow.passed + [flow.end]
  for i, spot in flow.passed {
    style = Style { ..style_on(terrain.at(spot), palette.gold), bold: true }
    for direction in Direction.all {
      if spot.toward(direction) == course[i + 1] {
        put(edit frame, spot, (1, 1), arrow(direction), style)
      }
    }
  }
}

fn draw_vent(edit frame: Frame, vent: Sighting, beat: Size) {
  mouth = match vent.sign {
    :bubbling => bubbles[beat % bubbles.size]
    :erupting => "▲"
    :quiet | :covered | :rattling | :knocking => "·"
  }

  style = if vent.sign is :quiet | :covered {
    palette.ink(palette.chalk, bold: true)
  } else {
    palette.badge(palette.of_sign(vent.sign))
  }

  put(edit frame, vent.spot, (1, 0), "{mouth}{vent.name}", style)
}
