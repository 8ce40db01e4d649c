// Puts vents, stones and the notebook on a piece of country. Each barrier gets a vent on its shore,
// whose chamber has easier ways out for her to cover. The solver finds out whether that works.
import ./chamber { Units }
import ./country { Country, Structure }
import ./dice { Dice }
import ./game { Game }
import ./grid { Spot }
import ./ground { Ground, sinkhole_level }
import ./layout { ChamberPlan, Layout }

// The start and the notebook are each among this many spots nearest their own edge, so that she has
// to cross the whole map.
const spots_near_edge = 10

// The dice pick from these lists, so an entry that's repeated comes up more often.
const rival_counts = [1, 1, 2, 2, 2, 3]

const capacities_and_inflows: List<(Units, Units)> = [
  (3, 1),
  (4, 1),
  (5, 1),
  (6, 1),
  (6, 2),
  (8, 2),
]

// She can stand on one rival, so a crossing usually has one stone fewer than it has rivals.
const rivals_without_a_stone = [1, 1, 0]

const deep_mud_per_chamber = [30, 40, 50]

// With its `rivals` covered, the `builder` erupts, and should open a way between `from` and `to`.
pub data Crossing { needs: Structure, builder: Spot, rivals: List<Spot>, from: Spot, to: Spot }

// `map`, `chambers` and `deep_mud` are as for `Layout.read`.
pub data Draft {
  map: Text,
  chambers: List<ChamberPlan>,
  deep_mud: Size,
  vent_names: Map<Spot, Char>,
  crossings: List<Crossing>,
}

pub fn Draft.start(self) -> Game { Game.new(Layout.read(@map, @chambers, @deep_mud)) }

// A chamber's vents, from the least resistant to the most.
type Vents = List<Spot>

// Returns none if there's no room for something, or the vents aren't as a wild hill's have to be.
// The order in which these steps use the dice decides every wild hill.
pub fn Draft.roll(edit dice: Dice, country: Country) -> Draft? {
  var sketch = Sketch { ground: country.ground }
  landmarks = try sketch.place_landmarks(edit dice, country)
  crossings = try sketch.place_crossings(edit dice, country, landmarks)
  chambers = try sketch.complete_chambers(edit dice, country, crossings)
  if not suit_a_wild_hill(chambers) { return none }
  stones = try sketch.place_stones(edit dice, country, crossings)

  vent_names = names_by_place(chambers.flat_map(vents => vents))
  Draft {
    map: layout.write_map(sketch.ground, occupants(landmarks, stones, vent_names)),
    chambers: chambers.map(vents => roll_plan(edit dice, vents, vent_names)),
    deep_mud: dice.pick(deep_mud_per_chamber) * chambers.size,
    vent_names,
    crossings,
  }
}

data Sketch { ground: Ground, taken: List<Spot> = [] }

// Whether a spot is on land, with nothing on it or beside it.
fn Sketch.has_room(self, spot: Spot) -> Bool {
  @ground.at(spot).is_firm() and @taken.all(other => spot.distance(other) > 1)
}

fn Sketch.place(edit self, edit dice: Dice, choices: [Spot]) -> Spot? {
  free = choices.filter(spot => @has_room(spot))
  if free.is_empty() { return none }
  spot = dice.pick(free)
  @taken.push(spot)
  spot
}

// Most vents get a sinkhole beside them, so that the hill isn't buried while she watches it.
fn Sketch.place_vent(edit self, edit dice: Dice, choices: [Spot]) -> Spot? {
  before = self
  vent = try @place(edit dice, choices)
  drains = vent.neighbors().filter(spot => before.has_room(spot))
  if not drains.is_empty() and not dice.one_in(3) {
    @ground.tiles[dice.pick(drains).index()].rock = sinkhole_level
  }

  vent
}

// A spot on each stretch for her to pass. The first is her start, and the last has the notebook.
fn Sketch.place_landmarks(edit self, edit dice: Dice, country: Country) -> List<Spot>? {
  (stretches, last) = (country.stretches, country.stretches.size - 1)
  var landmarks: List<Spot> = [try @place(edit dice, stretches[0].first_items(spots_near_edge))]
  for stretch in stretches[1..last] { landmarks.push(try @place(edit dice, stretch)) }
  landmarks.push(try @place(edit dice, stretches[last].last_items(spots_near_edge)))
  landmarks
}

// Each barrier gets a builder on its shore, and rivals on the stretches before it.
fn Sketch.place_crossings(
  edit self,
  edit dice: Dice,
  country: Country,
  landmarks: [Spot],
) -> List<Crossing>? {
  // The builders come first, so that no sinkhole is put beside one.
  var builders = List<Spot>()
  for barrier in country.barriers { builders.push(try @place(edit dice, barrier.shore)) }

  var crossings = List<Crossing>()
  for i, barrier in country.barriers {
    var rivals = List<Spot>()
    for _ in 0..dice.pick(rival_counts) {
      rivals.push(try @place_vent(edit dice, dice.pick(country.stretches[..=i])))
    }

    (builder, from, to) = (builders[i], landmarks[i], landmarks[i + 1])
    crossings.push(Crossing { needs: barrier.needs, builder, rivals, from, to })
  }

  crossings
}

// There are two or three chambers, and each crossing has one of its own. Their other vents are red
// herrings, and half of those are on a shore, where they look as if they could build something.
fn Sketch.complete_chambers(
  edit self,
  edit dice: Dice,
  country: Country,
  crossings: [Crossing],
) -> List<Vents>? {
  shores = country.barriers.flat_map(barrier => barrier.shore)
  var chambers = crossings.map(crossing => crossing.rivals + [crossing.builder])
  chambers.grow_to(dice.between(2, 3), [])
  for edit vents in chambers {
    red_herrings = if vents.is_empty() { dice.between(1, 2) } else { dice.between(0, 1) }
    for _ in 0..red_herrings {
      vents.push(try @place_vent(edit dice, if dice.one_in(2) { shores } else { grid.spots }))
    }
  }

  chambers
}

// A wild hill has four to nine vents, and at least three of them share a chamber.
fn suit_a_wild_hill(chambers: [Vents]) -> Bool {
  chambers.sum(vents => vents.size) is 4..=9 and chambers.any(vents => vents.size >= 3)
}

// She can carry a stone on from one crossing to the next, so each only adds those that it lacks.
// Every hill gets at least one.
fn Sketch.place_stones(
  edit self,
  edit dice: Dice,
  country: Country,
  crossings: [Crossing],
) -> List<Spot>? {
  var stones = List<Spot>()
  for i, crossing in crossings {
    wanted = max(crossing.rivals.size - dice.pick(rivals_without_a_stone), 1)
    while stones.size < wanted {
      stones.push(try @place(edit dice, dice.pick(country.stretches[..=i])))
    }
  }

  stones
}

// What stands on each spot, in a map's notation.
fn occupants(landmarks: [Spot], stones: [Spot], vent_names: Map<Spot, Char>) -> Map<Spot, Char> {
  var by_spot = Map.of_pairs([(landmarks[0], '@'), (landmarks[landmarks.size - 1], '!')])
  for stone in stones { by_spot[stone] = '*' }
  for vent, name in vent_names { by_spot[vent] = name }
  by_spot
}

fn roll_plan(edit dice: Dice, vents: Vents, names: Map<Spot, Char>) -> ChamberPlan {
  (capacity, inflow) = dice.pick(capacities_and_inflows)
  ChamberPlan { vents: vents.map(vent => "{names[vent]}").join(""), capacity, inflow }
}

// Column by column from the west, and north first, so that a name says nothing of the plumbing.
fn names_by_place(vents: [Spot]) -> Map<Spot, Char> {
  var names = Map<Spot, Char>()
  for i, spot in vents.sorted_by(spot => (spot.column, spot.row)) {
    names[spot] = Char(u8(Int('A') + i))
  }

  names
}
