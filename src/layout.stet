// A puzzle as it starts, and the notation that puzzles are written in.
import ./chamber { Plumbing, Units, Vent }
import ./grid { Spot }
import ./ground { Ground, RockLevel, Tile }
import ./hill { Hill }

pub data Layout { hill: Hill, start: Spot, notebook: Spot, stones: List<Spot> }

// `vents` has a letter for each vent, from the least resistant to the most.
pub data ChamberPlan { vents: Text, capacity: Units, inflow: Units = 1 }

// A map has two characters for each tile. `~~` is water and `()` is a sinkhole. Any other is a
// height from 1 to 9 and an occupant: `@` for the start, `!` for the notebook, `*` for a stone, a
// vent's capital letter, or `.` for nothing. Maps only come from the program itself, so a mistake
// in one is a panic.
pub fn Layout.read(map: Str, plans: [ChamberPlan], deep_mud: Size) -> Layout {
  var surface = Ground { tiles: [Tile { rock: 0 }; grid.spot_count] }
  var occupants = Map<Char, List<Spot>>()
  lines = map.lines()
  if lines.size != grid.rows { panic("the map has {lines.size} rows") }
  for row in 0..grid.rows {
    cells = lines[row].words().list()
    if cells.size != grid.columns { panic("row {row} has {cells.size} tiles") }
    for column in 0..grid.columns {
      spot = Spot { column, row }
      (rock, occupant) = read_tile(cells[column])
      surface.tiles[spot.index()].rock = rock
      occupants.get_or_insert(occupant, []).push(spot)
    }
  }

  for occupant, _ in occupants {
    if is_vent(occupant) and plans.sum(plan => plan.vents.count("{occupant}")) != 1 {
      panic("each vent needs exactly one chamber")
    }
  }

  Layout {
    hill: Hill.new(surface, plans.map(plan => plan.plumbing(occupants)), deep_mud),
    start: only_spot(occupants, '@'),
    notebook: only_spot(occupants, '!'),
    stones: occupants.get('*') else [],
  }
}

// Writes a map in the same notation. Only land can have an occupant.
pub fn write_map(terrain: Ground, occupants: Map<Spot, Char>) -> Text {
  tiles = grid.spots.map(spot => write_tile(terrain.at(spot).rock, occupants.get(spot) else '.'))
  tiles.chunks(grid.columns).map(row => row.join(" ")).join("\n")
}

fn write_tile(rock: RockLevel, occupant: Char) -> Text {
  if rock == ground.sinkhole_level {
    "()"
  } else if rock == ground.water_level {
    "~~"
  } else {
    "{rock}{occupant}"
  }
}

fn is_vent(occupant: Char) -> Bool { occupant is 'A'..='Z' }

fn read_tile(tile: Str) -> (RockLevel, Char) {
  if tile == "()" { return (ground.sinkhole_level, '.') }
  if tile == "~~" { return (ground.water_level, '.') }
  [digit, occupant] = tile.char_list() else panic("a tile needs two characters")
  if digit is not '1'..='9' { panic("a height has to be a digit from 1 to 9") }
  if not is_vent(occupant) and occupant is not '.' | '@' | '!' | '*' {
    panic("an occupant has to be a capital letter, or one of . @ ! *")
  }

  (Int(digit) - Int('0'), occupant)
}

fn only_spot(occupants: Map<Char, List<Spot>>, occupant: Char) -> Spot {
  some([spot]) =
    occupants.get(occupant) else panic("an occupant is missing from the map, or repeated")
  spot
}

fn ChamberPlan.plumbing(self, occupants: Map<Char, List<Spot>>) -> Plumbing {
  var vents = List<Vent>()
  for resistance, name in @vents.char_list() {
    if not is_vent(name) { panic("a plan can only list capital letters") }
    vents.push(Vent { name, spot: only_spot(occupants, name), resistance })
  }

  Plumbing { capacity: @capacity, inflow: @inflow, vents }
}
