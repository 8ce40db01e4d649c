// A plain model of the game, written from SPEC.md and NOTES.md. It copies a game's starting
// position, and after that calls none of the game's code.
import ./forecast { KnownAmounts, Mark }
import ./game { Action, Game }
import ./helpers { Place, place_of, yard_game }

// The game keeps its tiles in reading order, 13 to a row.
fn place_of_tile(index: Size) -> Place { (index % 13 + 1, index / 13 + 1) }

// `vents` runs from the least resistant to the most.
data ModelChamber {
  vents: List<Place>,
  capacity: Int,
  inflow: Int,
  mud: Int = 0,
  warned: Set<Place> = Set(),
}

data Model {
  heights: Map<Place, Int>,
  dry_on_turn: Map<Place, Int> = Map(),
  chambers: List<ModelChamber>,
  deep_mud: Int,
  geologist: Place,
  notebook: Place,
  stones: Set<Place>,
  is_carrying: Bool = false,
  turn: Int = 0,
  // The amount that she has been told for each vent.
  amounts: Map<Place, Int> = Map(),
}

fn Model.of(game: Game) -> Model {
  var heights = Map<Place, Int>()
  for i, tile in game.hill.ground.tiles { heights[place_of_tile(i)] = tile.rock + tile.mud }
  chambers = game.hill.chambers.map(chamber => ModelChamber {
    vents: chamber.plumbing.vents
      .sorted_by(vent => vent.resistance)
      .map(vent => place_of(vent.spot)),
    capacity: chamber.plumbing.capacity,
    inflow: chamber.plumbing.inflow,
  })

  Model {
    heights,
    chambers,
    deep_mud: game.hill.deep_mud,
    geologist: place_of(game.geologist),
    notebook: place_of(game.notebook),
    stones: Set.of(game.stones.map(place_of)),
  }
}

fn Model.is_open(self, place: Place) -> Bool { place != @geologist and not @stones.has(place) }

fn Model.is_wet(self, place: Place) -> Bool { @dry_on_turn.get(place) is some(dry) and @turn < dry }

// Returns false if she can't do that.
fn Model.act(edit self, action: Action) -> Bool {
  if @geologist == @notebook { return false }
  (x, y) = @geologist
  to = match action {
    :walk(:north) => (x, y - 1)
    :walk(:east) => (x + 1, y)
    :walk(:south) => (x, y + 1)
    :walk(:west) => (x - 1, y)
    :wait => return true
    :stone => {
      if @is_carrying == @stones.has(@geologist) { return false }
      if @is_carrying { @stones.add((x, y)) } else { @stones.retain(stone => stone != (x, y)) }
      @is_carrying = not @is_carrying
      return true
    }
  }

  height = @heights.get(to) else return false
  if height < 1 or @is_wet(to) or (height - @height(@geologist)).abs() > 1 { return false }
  @geologist = to
  true
}

fn Model.height(self, place: Place) -> Int { @heights.get(place) else panic("off the map") }

// Returns where the unit lands or sinks.
fn Model.roll(edit self, from: Place) -> Place {
  (x, y) = from
  lower = [(x, y - 1), (x + 1, y), (x, y + 1), (x - 1, y)].filter(
    to => @heights.has(to) and @is_open(to) and @height(to) < @height(from)
  )
  if lower.sorted_by(to => @height(to)).first() is some(to) { return @roll(to) }
  if @height(from) < 0 {
    @deep_mud += 1
  } else {
    @heights[from] = @height(from) + 1
    @dry_on_turn[from] = @turn + 3
  }

  from
}

fn Model.pass_time(edit self) {
  @turn += 1
  for i in 0..@chambers.size {
    var chamber = @chambers[i]
    outlet = chamber.vents.first_where(vent => @is_open(vent))
    if outlet is some(vent) and chamber.warned.has(vent) {
      for _ in 0..chamber.mud { _ = @roll(vent) }
      for other in chamber.vents {
        if other == vent or not @is_open(other) { @amounts[other] = chamber.mud }
      }

      chamber.mud = 0
      chamber.warned = Set()
    } else {
      for _ in 0..chamber.inflow {
        if chamber.mud == chamber.capacity or @deep_mud == 0 { break }
        chamber.mud += 1
        @deep_mud -= 1
      }

      if chamber.mud == chamber.capacity and outlet is some(vent) { chamber.warned.add(vent) }
    }

    @chambers[i] = chamber
  }
}

fn Model.marks(self) -> Map<Place, Mark> {
  var marks = Map<Place, Mark>(), doubts = List<Place>()
  for vent in @chambers.flat_map(chamber => chamber.warned.keys()) {
    if @geologist == @notebook or not @is_open(vent) { continue }
    var imagined = copy self
    if @amounts.get(vent) is some(amount) {
      for _ in 0..amount { marks[imagined.roll(vent)] = :whole }
    } else {
      doubts.push(imagined.roll(vent))
    }
  }

  for place in doubts { marks[place] = :partial }
  marks
}

// Plays the same actions on a game and on the model, and compares them after each.
pub fn check_against_model(take start: Game, actions: [Action]) {
  var game = start, model = Model.of(game), known = KnownAmounts.new()
  for action in actions {
    if model.act(action) {
      model.pass_time()
      game.play(action)
      known.observe(game)
    } else {
      expect game.play(action) fails _
    }

    seen = Model.of(game)
    expect seen.heights == model.heights and seen.deep_mud == model.deep_mud
    expect seen.geologist == model.geologist and seen.stones == model.stones
    expect game.turn == model.turn
    expect Map.of_pairs(forecast.marks(known, game).map((spot, mark) => (place_of(spot), mark)))
      == model.marks()
    for i, tile in game.hill.ground.tiles {
      expect (tile.wet_turns > 0) == model.is_wet(place_of_tile(i))
    }

    for i, chamber in game.hill.chambers {
      expect chamber.mud == model.chambers[i].mud
      expect Set.of(chamber.bubbling.map(vent => place_of(vent.spot))) == model.chambers[i].warned
    }
  }
}

test "the game agrees with the model" (actions: List<Action>) {
  check_against_model(yard_game(), actions)
}
