// Puts vents, stones and the notebook on a piece of country. Each barrier gets a vent on its shore,
// whose chamber has easier ways out for her to cover. The solver finds out whether that works.
import ./country { Country, Structure }
import ./dice { Dice }
import ./game { Game }
import ./grid { Spot }
import ./ground { Ground, sinkhole_level }
import ./layout { ChamberPlan, Layout }

// With its `rivals` covered, the `builder` erupts, and should open a way between `from` and `to`.
pub data Crossing { needs: Structure, builder: Spot, rivals: List<Spot>, from: Spot, to: Spot }

// `map`, `chambers` and `deep_mud` are as for `Layout.read`.
pub data Draft {
  map: Text,
  chambers: List<ChamberPlan>,
  deep_mud: Size,
  vent_names: Map<Spot, Char>,
  crossings: List<Crossing>,
}

pub fn Draft.start(self) -> Game { Game.new(Layout.read(@map, @chambers, @deep_mud)) }

data Sketch { ground: Ground, taken: List<Spot> = [] }

// Whether a spot is on land, with nothing on it or beside it.
fn Sketch.has_room(self, spot: Spot) -> Bool {
  @ground.at(spot).is_firm() and @taken.all(other => spot.distance(other) > 1)
}

fn Sketch.place(edit self, edit dice: Dice, choices: [Spot]) -> Spot? {
  free = choices.filter(spot => @has_room(spot))
  if free.is_empty() { return none }
  spot = dice.pick(free)
  @taken.push(spot)
  spot
}

// Most vents get a sinkhole beside them, so that the hill isn't buried while she watches it.
fn Sketch.place_vent(edit self, edit dice: Dice, choices: [Spot]) -> Spot? {
  before = self
  vent = try @place(edit dice, choices)
  drains = vent.neighbors().filter(spot => before.has_room(spot))
  if not drains.is_empty() and not dice.one_in(3) {
    @ground.tiles[dice.pick(drains).index()].rock = sinkhole_level
  }

  vent
}

// Returns none if there's no room for something, or the vents aren't as a wild hill's have to be.
pub fn Draft.roll(edit dice: Dice, country: Country) -> Draft? {
  var sketch = Sketch { ground: country.ground }
  stretches = country.stretches

  // She starts near one edge, passes a landmark on any middle stretch, and ends near the other
  // edge.
  var landmarks: List<Spot> = [try sketch.place(edit dice, stretches[0].first_items(10))]
  for stretch in stretches[1..stretches.size - 1] {
    landmarks.push(try sketch.place(edit dice, stretch))
  }

  notebook = try sketch.place(edit dice, stretches[stretches.size - 1].last_items(10))
  landmarks.push(notebook)

  // The builders come first, so that no sinkhole is put beside one.
  var builders = List<Spot>()
  for barrier in country.barriers { builders.push(try sketch.place(edit dice, barrier.shore)) }

  var crossings = List<Crossing>(), chambers = List<List<Spot>>()
  for i, barrier in country.barriers {
    var rivals = List<Spot>()
    for _ in 0..dice.pick([1, 1, 2, 2, 2, 3]) {
      rivals.push(try sketch.place_vent(edit dice, dice.pick(stretches[..=i])))
    }

    (builder, from, to) = (builders[i], landmarks[i], landmarks[i + 1])
    chambers.push(rivals + [builder])
    crossings.push(Crossing { needs: barrier.needs, builder, rivals, from, to })
  }

  // The other vents are red herrings, and half of them look as if they could build something.
  shores = country.barriers.flat_map(barrier => barrier.shore)
  chambers.grow_to(dice.between(2, 3), [])
  for edit vents in chambers {
    for _ in 0..dice.between(0, 1) + if vents.is_empty() { 1 } else { 0 } {
      vents.push(try sketch.place_vent(edit dice, if dice.one_in(2) { shores } else { grid.spots }))
    }
  }

  if chambers.sum(vents => vents.size) is not 4..=9 or chambers.all(vents => vents.size < 3) {
    return none
  }

  // She can stand on one rival, and needs a stone for each of the others.
  var occupants = Map.of_pairs([(landmarks[0], '@'), (notebook, '!')]), stone_count = 0
  for i, crossing in crossings {
    wanted = max(crossing.rivals.size - dice.pick([1, 1, 0]), 1)
    while stone_count < wanted {
      occupants[try sketch.place(edit dice, dice.pick(stretches[..=i]))] = '*'
      stone_count += 1
    }
  }

  vent_names = names_by_place(chambers.flat_map(vents => vents))
  for spot, name in vent_names { occupants[spot] = name }
  Draft {
    map: layout.write_map(sketch.ground, occupants),
    chambers: chambers.map(
      vents => roll_plan(edit dice, vents.map(vent => "{vent_names[vent]}").join(""))
    ),
    deep_mud: 10 * dice.between(3, 5) * chambers.size,
    vent_names,
    crossings,
  }
}

fn roll_plan(edit dice: Dice, take vents: Text) -> ChamberPlan {
  (capacity, inflow) = dice.pick([(3, 1), (4, 1), (5, 1), (6, 1), (6, 2), (8, 2)])
  ChamberPlan { vents, capacity, inflow }
}

// Column by column from the west, and north first, so that a name says nothing of the plumbing.
fn names_by_place(vents: [Spot]) -> Map<Spot, Char> {
  var names = Map<Spot, Char>()
  for i, spot in vents.sorted_by(spot => (spot.column, spot.row)) {
    names[spot] = Char(u8(Int('A') + i))
  }

  names
}
