// The geologist's field notes: what each vent has been doing, and which are known to be connected.
import ./chamber { Chamber, Vent }
import ./game { Game }
import ./grid { Spot }

// `rattling` is a vent that was covered after it began to bubble.
pub type Sign = quiet | covered | bubbling | rattling | erupting | knocking

// All that can be seen of a vent from the surface.
pub data Sighting { name: Char, spot: Spot, sign: Sign }

// These are sorted by name, so that their order doesn't give the plumbing away.
pub fn sightings(game: Game) -> List<Sighting> {
  covered = game.covered()
  var seen = List<Sighting>()
  for chamber in game.hill.chambers {
    for vent in chamber.plumbing.vents {
      sign = sign_of(vent, chamber, covered.has(vent.spot))
      seen.push(Sighting { name: vent.name, spot: vent.spot, sign })
    }
  }

  seen.sorted_by(sighting => sighting.name)
}

fn sign_of(vent: Vent, chamber: Chamber, is_covered: Bool) -> Sign {
  if chamber.eruption is some(eruption) {
    if eruption.vent == vent { return :erupting }
    if eruption.knocks.has(vent) { return :knocking }
  }

  match (chamber.bubbling.has(vent), is_covered) {
    (true, true) => :rattling
    (true, false) => :bubbling
    (false, true) => :covered
    (false, false) => :quiet
  }
}

pub const charted_turns = 20

// Each vent's signs over the latest turns, oldest first.
pub type Rhythms { pub readonly by_vent: Map<Char, List<Sign>> }

pub fn Rhythms.new(game: Game) -> Rhythms {
  var rhythms = Rhythms { by_vent: Map() }
  rhythms.observe(game)
  rhythms
}

pub fn Rhythms.observe(edit self, game: Game) {
  for sighting in sightings(game) {
    edit signs = @by_vent.get_or_insert(sighting.name, [])
    signs.push(sighting.sign)
    if signs.size > charted_turns { signs.remove(0) }
  }
}

// Groups of vents that she knows to share a chamber, each in alphabetical order.
pub type Links { pub readonly groups: List<List<Char>> }

pub fn Links.new() -> Links { Links { groups: [] } }

// A covered vent that knocks in time with an eruption is connected to it.
pub fn Links.observe(edit self, game: Game) {
  for chamber in game.hill.chambers {
    eruption = chamber.eruption else continue
    for knocked in eruption.knocks { @join(eruption.vent.name, knocked.name) }
  }
}

fn Links.join(edit self, a: Char, b: Char) {
  var joined = Set.of([a, b])
  for group in @groups {
    if group.has(a) or group.has(b) { joined.extend(group) }
  }

  @groups.retain(group => not group.has(a) and not group.has(b))
  @groups.push(joined.keys().sorted())
  @groups.sort()
}
