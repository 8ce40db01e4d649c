// Where she can expect the mud of the bubbling vents to land, going by what she has seen.
import ./chamber { Chamber, Vent }
import ./game { Game }
import ./grid { Spot }
import ./notes

// `measured` names the vents for which she has been told how much comes out.
pub type Forecast { measured: Set<Char> }

pub fn Forecast.new() -> Forecast { Forecast { measured: Set() } }

// An eruption gives the amount for its own vent and those that knock. The notebook gives them all.
pub fn Forecast.observe(edit self, game: Game) {
  for vent in notes.sightings(game) {
    if vent.sign is :erupting | :knocking or game.is_won() { @measured.add(vent.name) }
  }
}

// The spots that the map marks.
pub fn Forecast.marks(self, game: Game) -> Set<Spot> {
  var marks = Set<Spot>()
  if game.is_won() { return marks }
  for chamber in game.hill.chambers {
    for vent in chamber.bubbling { marks.extend(@marks_for(vent, chamber, game)) }
  }

  marks
}

fn Forecast.marks_for(self, vent: Vent, chamber: Chamber, game: Game) -> List<Spot> {
  covered = game.covered()
  if covered.has(vent.spot) { return [] }

  // What a chamber holds is a secret until it shows, but every eruption has a first unit.
  units: Size = if @measured.has(vent.name) { chamber.mud } else { 1 }
  var ground = copy game.hill.ground, swallowed: Size = 0
  ground.pour(vent.spot, units, covered, edit swallowed).map(flow => flow.end)
}
