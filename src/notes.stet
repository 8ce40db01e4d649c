// The geologist's field notes: what each vent is doing, and has been doing.
import ./chamber { Chamber, Vent, keeps_the_rules }
import ./game { Game }
import ./grid { Spot }

// `rattling` is a vent that was covered after it began to bubble.
pub type Sign = quiet | covered | bubbling | rattling | erupting | knocking

// All that can be seen of a vent from the surface.
pub data Sighting { name: Char, spot: Spot, sign: Sign }

spec fn sighting_of(vent: Vent, chamber: Chamber, game: Game) -> Sighting {
  is_covered = vent.spot == game.geologist or game.stones.has(vent.spot)
  Sighting { name: vent.name, spot: vent.spot, sign: sign_of(vent, chamber, is_covered) }
}

spec fn has_vents_of(seen: [Sighting], chamber: Chamber, game: Game) -> Bool {
  every vent in chamber.plumbing.vents { seen.has(sighting_of(vent, chamber, game)) }
}

// These are sorted by name, so that their order doesn't give the plumbing away.
pub fn sightings(game: Game) -> List<Sighting> {
  claim every i in 1..result.size { result[i - 1].name <= result[i].name }
  claim result.size == game.hill.chambers.sum(chamber => chamber.plumbing.vents.size)
  claim every chamber in game.hill.chambers { has_vents_of(result, chamber, game) }

  covered = game.covered()
  var seen = List<Sighting>()
  for chamber in game.hill.chambers {
    for vent in chamber.plumbing.vents {
      sign = sign_of(vent, chamber, covered.has(vent.spot))
      seen.push(Sighting { name: vent.name, spot: vent.spot, sign })
    }
  }

  seen.sorted_by(sighting => sighting.name)
}

fn sign_of(vent: Vent, chamber: Chamber, is_covered: Bool) -> Sign {
  if chamber.eruption is some(eruption) {
    if eruption.vent == vent { return :erupting }
    if eruption.knocks.has(vent) { return :knocking }
  }

  match (chamber.bubbling.has(vent), is_covered) {
    (true, true) => :rattling
    (true, false) => :bubbling
    (false, true) => :covered
    (false, false) => :quiet
  }
}

// A vent is shown erupting just when it does, and never without a warning on the turn before.
pub proof fn eruptions_are_announced(
  vent: Vent,
  before: Chamber,
  after: Chamber,
  covered: [Spot],
  was_covered: Bool,
) {
  require keeps_the_rules(before, after, covered)
  claim (sign_of(vent, after, covered.has(vent.spot)) is :erupting)
    == (after.eruption?.vent == vent)
  claim if after.eruption?.vent == vent {
    sign_of(vent, before, was_covered) is :bubbling | :rattling
  }
}

pub const charted_turns = 20

// Each vent's signs over the latest turns, oldest first.
pub type Rhythms { pub readonly by_vent: Map<Char, List<Sign>> }
  claim every _, signs in @by_vent { signs.size <= charted_turns }

spec fn Rhythms.of(self, name: Char) -> [Sign] { @by_vent.get(name) else [] }

spec fn signs_of(name: Char, seen: [Sighting]) -> [Sign] {
  seen.filter(sighting => sighting.name == name).map(sighting => sighting.sign)
}

// Each vent's new sign goes last, and only the oldest makes way for it.
pub spec fn Rhythms.adds_turn_to(self, earlier: Rhythms, seen: [Sighting]) -> Bool {
  every name: Char {
    @of(name) == (earlier.of(name) + signs_of(name, seen)).last_items(charted_turns)
  }
}

pub fn Rhythms.new(game: Game) -> Rhythms {
  var rhythms = Rhythms { by_vent: Map() }
  rhythms.observe(game)
  rhythms
}

pub fn Rhythms.observe(edit self, game: Game) {
  claim @adds_turn_to(old self, sightings(game))

  seen = sightings(game)
  for i, sighting in seen {
    invariant every name: Char {
      @of(name) == ((old self).of(name) + signs_of(name, seen[..i])).last_items(charted_turns)
    }

    edit signs = @by_vent.get_or_insert(sighting.name, [])
    signs.push(sighting.sign)
    if signs.size > charted_turns { signs.remove(0) }
  }
}
