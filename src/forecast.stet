// Where she can expect the mud of the bubbling vents to land, going by what she has seen.
import ./chamber { Chamber, Vent }
import ./game { Game }
import ./grid { Spot }
import ./ground { Flow }
import ./notes

// A `whole` forecast has all of a vent's mud, and a `partial` one only its first unit.
pub type Mark = whole | partial
pub type Marks = Map<Spot, Mark>

// The vents for which she has been told how much comes out.
pub type KnownAmounts { vents: Set<Char> }

pub fn KnownAmounts.new() -> KnownAmounts { KnownAmounts { vents: Set() } }

// An eruption gives the amount for its own vent and those that knock. The notebook gives them all.
pub fn KnownAmounts.observe(edit self, game: Game) {
  claim every name: Char {
    @vents.has(name)
      == ((old @vents).has(name) or any vent in notes.sightings(game) {
        vent.name == name and (vent.sign is :erupting | :knocking or game.is_won())
      })
  }

  for vent in notes.sightings(game) {
    if vent.sign is :erupting | :knocking or game.is_won() { @vents.add(vent.name) }
  }
}

// The spots that the map marks, and how.
pub fn marks(known: KnownAmounts, game: Game) -> Marks {
  claim every spot: Spot {
    result.has(spot)
      == (not game.is_won() and any chamber in game.hill.chambers {
        any vent in chamber.bubbling { expects_mud_at(known, spot, vent, chamber, game) }
      })
  }

  // A mark is partial just when it's for some vent whose amount she doesn't know.
  claim every spot: Spot {
    (result.get(spot) == :partial)
      == (not game.is_won() and any chamber in game.hill.chambers {
        any vent in chamber.bubbling { marks_partly(known, spot, vent, chamber, game) }
      })
  }

  // No mark shows after a win, or unless an uncovered vent is bubbling.
  claim every _, _ in result {
    game.geologist != game.notebook and any chamber in game.hill.chambers {
      any vent in chamber.bubbling {
        vent.spot != game.geologist and not game.stones.has(vent.spot)
      }
    }
  }

  var marked: Marks = Map()
  if game.is_won() { return marked }
  for chamber in game.hill.chambers {
    for vent in chamber.bubbling {
      mark = if known.vents.has(vent.name) { Mark.whole } else { :partial }
      mark_ends(edit marked, expected_flows(known, vent, chamber, game), mark)
    }
  }

  marked
}

fn mark_ends(edit marked: Marks, flows: [Flow], mark: Mark) {
  claim every spot: Spot {
    was = (old marked).get(spot)
    is_marked_now = was != :partial and any flow in flows { flow.end == spot }
    marked.get(spot) == if is_marked_now { some(mark) } else { was }
  }

  for flow in flows {
    // A partial mark is her only sign that more mud may come, so no other takes its place.
    if marked.get(flow.end) != :partial { marked[flow.end] = mark }
  }
}

spec fn expects_mud_at(
  known: KnownAmounts,
  spot: Spot,
  vent: Vent,
  chamber: Chamber,
  game: Game,
) -> Bool {
  any flow in expected_flows(known, vent, chamber, game) { flow.end == spot }
}

spec fn marks_partly(
  known: KnownAmounts,
  spot: Spot,
  vent: Vent,
  chamber: Chamber,
  game: Game,
) -> Bool {
  not known.vents.has(vent.name) and expects_mud_at(known, spot, vent, chamber, game)
}

// Takes one bubbling vent by itself, as if it erupted now.
fn expected_flows(known: KnownAmounts, vent: Vent, chamber: Chamber, game: Game) -> List<Flow> {
  claim if vent.spot == game.geologist or game.stones.has(vent.spot) {
    result.is_empty()
  } else if chamber.bubbling.has(vent) {
    result.size == if known.vents.has(vent.name) { chamber.plumbing.capacity } else { 1 }
  }

  covered = game.covered()
  if covered.has(vent.spot) { return [] }

  // What a chamber holds is a secret until it shows, but every eruption has a first unit.
  units: Size = if known.vents.has(vent.name) { chamber.mud } else { 1 }
  var imagined = copy game.hill.ground, swallowed: Size = 0
  imagined.pour(vent.spot, units, covered, edit swallowed)
}

// She waits for a turn, and this vent, of chamber `i`, is the only one that erupts.
spec fn erupts_alone_as_she_waits(before: Game, after: Game, i: Size, vent: Vent) -> Bool {
  chambers = after.hill.chambers
  after.follows_wait(before)
    and i < chambers.size
    and chambers[i].eruption?.vent == vent
    and every j in 0..chambers.size { j == i or chambers[j].eruption is none }
}

// If she waits and just one vent erupts, some of its mud reaches every spot that was marked for it.
pub proof fn no_mark_is_false(known: KnownAmounts, before: Game, after: Game, i: Size, vent: Vent) {
  require erupts_alone_as_she_waits(before, after, i, vent)

  claim every expected in expected_flows(known, vent, before.hill.chambers[i], before) {
    any flow in after.hill.flows { flow.source() == vent.spot and flow.end == expected.end }
  }

  prove every flow in after.hill.flows { flow.source() == vent.spot }

  if expected_flows(known, vent, before.hill.chambers[i], before) returns flows {
    ground.pours_begin_alike(before.hill.ground, flows, after.hill.flows, before.covered())
  }
}

// If no mark is partial, and she waits and just one vent erupts, all of its mud ends on marked
// spots.
pub proof fn unmarked_spots_are_safe(
  known: KnownAmounts,
  before: Game,
  after: Game,
  i: Size,
  vent: Vent,
) {
  require not before.is_won(), erupts_alone_as_she_waits(before, after, i, vent)

  claim if expected_flows(known, vent, before.hill.chambers[i], before) returns _
      and marks(known, before) returns marked
      and every spot: Spot { marked.get(spot) != :partial } {
    every flow in after.hill.flows { marked.has(flow.end) }
  }

  if expected_flows(known, vent, before.hill.chambers[i], before) returns flows
      and marks(known, before) returns marked
      and every spot: Spot { marked.get(spot) != :partial } {
    prove before.hill.chambers[i].bubbling.has(vent)
    prove not marks_partly(known, flows[0].end, vent, before.hill.chambers[i], before)
    prove known.vents.has(vent.name)
    prove flows.size == after.hill.flows.size
    ground.pours_begin_alike(before.hill.ground, flows, after.hill.flows, before.covered())
  }
}
