import extra/term_ui as ui
import extra/tui { Frame }
import ./app { App }
import ./grid
import ./helpers { Place, place_of }
import ./levels { Level }
import ./view

// The program, on a screen with no terminal.
pub data Player { app: App, session: ui.Session }

pub fn Player.new(size: (Int, Int) = (80, 24), hills: [Level] = levels.all) -> Player {
  Player { app: App.new(hills), session: ui.Session.new(size) }
}

pub fn Player.press(edit self, keys: Str) -> Frame {
  @session.send_keys(keys)
  @session.render((edit provider) => with ui.View = edit provider { view.show(edit @app) })
}

// The eight cells of a tile, upper row first.
pub fn tile_at(screen: Frame, place: Place) -> List<Char> { tile_in(symbols(screen), place) }

// The tiles that show this symbol, in reading order.
pub fn tiles_with(screen: Frame, symbol: Char) -> List<Place> {
  rows = symbols(screen)
  grid.spots.map(place_of).filter(place => tile_in(rows, place).has(symbol))
}

fn symbols(screen: Frame) -> List<List<Char>> {
  screen.text().lines().map(line => line.pad_end(80).char_list())
}

fn tile_in(rows: [List<Char>], place: Place) -> List<Char> {
  (column, row) = place
  rows[2 * row - 1..=2 * row].flat_map(line => copy line[4 * column - 3..=4 * column])
}
