// Reads the parts of an 80 by 24 screen. Their places are written out here, and not taken from the
// code that draws them.
import extra/tui { Frame, Run }
import ./game { Action }
import ./grid
import ./helpers { Place, place_of }
import ./moves

// The row on which each part begins, from the top. The status bar is above them all.
const map_row = 1
const gap_row = 17
const news_row = 18
const remark_row = 20
const last_row = 23

const map_column = 1
const panel_column = 53

// The menu's first line.
const menu_row = 12

// What the last line can say.
pub const asking_to_quit = "Quit? Nothing is saved. Y quits, and any other key stays."
pub const menu_keys = "↑↓ choose  Enter set out  ? guide  Q quit"
pub const hill_keys = "←↑↓→ walk  Space wait  E stone  U undo  R restart  T tip  ? guide  Q menu"

pub fn single_spaced(text: Str) -> Text { text.words().list().join(" ") }

// The whole screen, without the spaces that end its rows.
pub fn picture(screen: Str) -> Text { screen.lines().map(line => line.trim_end()).join("\n") }

pub fn status(screen: Str) -> Text { screen.lines()[0] }

pub fn is_on_wild_hill(screen: Str, number: Int, turn: Int) -> Bool {
  title = status(screen)
  title.starts_with(" Wild hill {number}  ") and title.contains("Turn {turn} ")
}

// The words just below the map, on what the vents did or on her win.
pub fn news(screen: Str) -> Text {
  single_spaced(screen.lines()[news_row..remark_row].join(" "))
}

// The three rows for an introduction, a refusal, a tip or a warning.
pub fn remark_rows(screen: Str) -> List<Text> {
  screen.lines()[remark_row..last_row].map(line => "{line.trim()}")
}

pub fn remark(screen: Str) -> Text { single_spaced(remark_rows(screen).join(" ")) }

pub fn last_line(screen: Str) -> Text { screen.lines()[last_row].trim() }

// Whether the screen shows this page, with these words on its last line.
pub fn shows(screen: Str, page: Str, bottom: Str) -> Bool {
  screen.contains(page) and last_line(screen) == bottom
}

pub fn above_last_line(screen: Str) -> Text { screen.lines()[..last_row].join("\n") }

// The line of the menu that has this number.
pub fn menu_entry(screen: Str, number: Size) -> Text { screen.lines()[menu_row + number - 1] }

// The lines of the panel beside the map, without the blank ones.
pub fn panel(screen: Str) -> List<Text> {
  lines = symbols(screen)[map_row..gap_row].map(row => "{text_of(row[panel_column..]).trim()}")
  lines.filter(line => not line.is_empty())
}

// The third tip's moves from the one in brackets on, if there is one.
pub fn moves_left(tip: Str) -> List<Action>? {
  keys = Map.of_pairs([('↑', "w"), ('→', "d"), ('↓', "s"), ('←', "a"), ('.', "."), ('E', "e")])
  rest = try tip.cut('[').1
  moves.actions(rest.char_list().filter_map(symbol => keys.get(symbol)).join(""))
}

// The eight cells of a tile, upper row first.
pub fn tile_at(screen: Str, place: Place) -> List<Char> { tile_in(symbols(screen), place) }

// The tiles that show this symbol, in reading order.
pub fn tiles_with(screen: Str, symbol: Char) -> List<Place> {
  rows = symbols(screen)
  grid.spots.map(place_of).filter(place => tile_in(rows, place).has(symbol))
}

// The tiles that have a bold height of one digit.
pub fn bold_heights(frame: Frame) -> Set<Place> {
  rows = frame.runs().map(runs => runs.map(only_bold).join("").pad_end(80).char_list())
  Set.of(grid.spots.map(place_of).filter(place => tile_in(rows, place)[3].is_digit()))
}

fn only_bold(run: Run) -> Text {
  if run.style.bold { run.text } else { " ".repeat(run.text.char_count()) }
}

fn symbols(screen: Str) -> List<List<Char>> {
  screen.lines().map(line => line.pad_end(80).char_list())
}

fn text_of(cells: [Char]) -> Text { cells.map(cell => "{cell}").join("") }

fn tile_in(rows: [List<Char>], place: Place) -> List<Char> {
  (column, row) = place
  (left, top) = (map_column + 4 * (column - 1), map_row + 2 * (row - 1))
  rows[top..top + 2].flat_map(line => copy line[left..left + 4])
}
