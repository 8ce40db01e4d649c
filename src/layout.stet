// A puzzle as it starts, and the notation that puzzles are written in.
import ./chamber { Plumbing, Units, Vent }
import ./grid { Spot }
import ./ground { Ground, RockLevel, Tile }
import ./hill { Hill }

pub data Layout { hill: Hill, start: Spot, notebook: Spot, stones: List<Spot> }

// `vents` has a letter for each vent, from the least resistant to the most.
pub data ChamberPlan { vents: Text, capacity: Units, inflow: Units = 1 }

// A map has two characters for each tile. `~~` is water and `()` is a sinkhole. Any other is a
// height from 1 to 9 and a mark: `@` for the start, `!` for the notebook, `*` for a stone, a vent's
// capital letter, or `.` for nothing. Maps only come from the program itself, so a mistake in one
// is a panic.
pub fn Layout.read(map: Str, plans: [ChamberPlan], deep_mud: Size) -> Layout {
  var surface = Ground { tiles: [Tile { rock: 0 }; grid.spot_count] }
  var marks = Map<Char, List<Spot>>()
  lines = map.lines()
  if lines.size != grid.rows { panic("the map has {lines.size} rows") }
  for row in 0..grid.rows {
    cells = lines[row].words().list()
    if cells.size != grid.columns { panic("row {row} has {cells.size} tiles") }
    for column in 0..grid.columns {
      spot = Spot { column, row }
      (rock, mark) = read_tile(cells[column])
      surface.tiles[spot.index()].rock = rock
      marks.get_or_insert(mark, []).push(spot)
    }
  }

  for mark, _ in marks {
    if is_vent(mark) and plans.sum(plan => plan.vents.count("{mark}")) != 1 {
      panic("each vent needs exactly one chamber")
    }
  }

  Layout {
    hill: Hill.new(surface, plans.map(plan => plan.plumbing(marks)), deep_mud),
    start: only_spot(marks, '@'),
    notebook: only_spot(marks, '!'),
    stones: marks.get('*') else [],
  }
}

// Writes a map in the same notation. Only land can have a mark.
pub fn write_map(terrain: Ground, marks: Map<Spot, Char>) -> Text {
  tiles = grid.spots.map(spot => write_tile(terrain.at(spot).rock, marks.get(spot) else '.'))
  tiles.chunks(grid.columns).map(row => row.join(" ")).join("\n")
}

fn write_tile(rock: RockLevel, mark: Char) -> Text {
  if rock == ground.sinkhole_level {
    "()"
  } else if rock == ground.water_level {
    "~~"
  } else {
    "{rock}{mark}"
  }
}

fn is_vent(mark: Char) -> Bool { mark is 'A'..='Z' }

fn read_tile(tile: Str) -> (RockLevel, Char) {
  if tile == "()" { return (ground.sinkhole_level, '.') }
  if tile == "~~" { return (ground.water_level, '.') }
  [digit, mark] = tile.char_list() else panic("a tile needs two characters")
  if digit is not '1'..='9' { panic("a height has to be a digit from 1 to 9") }
  if not is_vent(mark) and mark is not '.' | '@' | '!' | '*' {
    panic("a mark has to be a capital letter, or one of . @ ! *")
  }

  (Int(digit) - Int('0'), mark)
}

fn only_spot(marks: Map<Char, List<Spot>>, mark: Char) -> Spot {
  some([spot]) = marks.get(mark) else panic("a mark is missing from the map, or repeated")
  spot
}

fn ChamberPlan.plumbing(self, marks: Map<Char, List<Spot>>) -> Plumbing {
  var vents = List<Vent>()
  for resistance, name in @vents.char_list() {
    if not is_vent(name) { panic("a plan can only list capital letters") }
    vents.push(Vent { name, spot: only_spot(marks, name), resistance })
  }

  Plumbing { capacity: @capacity, inflow: @inflow, vents }
}
