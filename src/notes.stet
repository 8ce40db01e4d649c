// The geologist's field notes: what each vent has been doing, and which are known to be connected.
import ./chamber { Chamber, Plumbing, Vent, keeps_the_rules }
import ./game { Game }
import ./grid { Spot }
import ./hill { has_distinct_names }

// `rattling` is a vent that was covered after it began to bubble.
pub type Sign = quiet | covered | bubbling | rattling | erupting | knocking

// All that can be seen of a vent from the surface.
pub data Sighting { name: Char, spot: Spot, sign: Sign }

spec fn sighting_of(vent: Vent, chamber: Chamber, game: Game) -> Sighting {
  is_covered = vent.spot == game.geologist or game.stones.has(vent.spot)
  Sighting { name: vent.name, spot: vent.spot, sign: sign_of(vent, chamber, is_covered) }
}

spec fn has_vents_of(seen: [Sighting], chamber: Chamber, game: Game) -> Bool {
  every vent in chamber.plumbing.vents { seen.has(sighting_of(vent, chamber, game)) }
}

// These are sorted by name, so that their order doesn't give the plumbing away.
pub fn sightings(game: Game) -> List<Sighting> {
  claim every i in 1..result.size { result[i - 1].name <= result[i].name }
  claim result.size == game.hill.chambers.sum(chamber => chamber.plumbing.vents.size)
  claim every chamber in game.hill.chambers { has_vents_of(result, chamber, game) }

  covered = game.covered()
  var seen = List<Sighting>()
  for chamber in game.hill.chambers {
    for vent in chamber.plumbing.vents {
      sign = sign_of(vent, chamber, covered.has(vent.spot))
      seen.push(Sighting { name: vent.name, spot: vent.spot, sign })
    }
  }

  seen.sorted_by(sighting => sighting.name)
}

fn sign_of(vent: Vent, chamber: Chamber, is_covered: Bool) -> Sign {
  if chamber.eruption is some(eruption) {
    if eruption.vent == vent { return :erupting }
    if eruption.knocks.has(vent) { return :knocking }
  }

  match (chamber.bubbling.has(vent), is_covered) {
    (true, true) => :rattling
    (true, false) => :bubbling
    (false, true) => :covered
    (false, false) => :quiet
  }
}

// A vent is shown erupting just when it does, and never without a warning on the turn before.
pub proof fn eruptions_are_announced(
  vent: Vent,
  before: Chamber,
  after: Chamber,
  covered: [Spot],
  was_covered: Bool,
) {
  require keeps_the_rules(before, after, covered)
  claim (sign_of(vent, after, covered.has(vent.spot)) is :erupting)
    == (after.eruption?.vent == vent)
  claim if after.eruption?.vent == vent {
    sign_of(vent, before, was_covered) is :bubbling | :rattling
  }
}

pub const charted_turns = 20

// Each vent's signs over the latest turns, oldest first.
pub type Rhythms { pub readonly by_vent: Map<Char, List<Sign>> }
  claim every _, signs in @by_vent { signs.size <= charted_turns }

spec fn Rhythms.of(self, name: Char) -> [Sign] { @by_vent.get(name) else [] }

spec fn signs_of(name: Char, seen: [Sighting]) -> [Sign] {
  seen.filter(sighting => sighting.name == name).map(sighting => sighting.sign)
}

pub fn Rhythms.new(game: Game) -> Rhythms {
  var rhythms = Rhythms { by_vent: Map() }
  rhythms.observe(game)
  rhythms
}

pub fn Rhythms.observe(edit self, game: Game) {
  // The new sign goes last, and only the oldest makes way for it.
  claim every name: Char {
    @of(name) == ((old self).of(name) + signs_of(name, sightings(game))).last_items(charted_turns)
  }

  seen = sightings(game)
  for i, sighting in seen {
    invariant every name: Char {
      @of(name) == ((old self).of(name) + signs_of(name, seen[..i])).last_items(charted_turns)
    }

    edit signs = @by_vent.get_or_insert(sighting.name, [])
    signs.push(sighting.sign)
    if signs.size > charted_turns { signs.remove(0) }
  }
}

// Groups of vents that she knows to share a chamber, each in alphabetical order.
pub type Links { pub readonly groups: List<List<Char>> }

pub fn Links.new() -> Links { Links { groups: [] } }

spec fn Links.has(self, a: Char, b: Char) -> Bool {
  any group in @groups { group.has(a) and group.has(b) }
}

spec fn are_connected(a: Char, b: Char, plumbing: [Plumbing]) -> Bool {
  any pipes in plumbing { pipes.has_vent(a) and pipes.has_vent(b) }
}

// Any two vents that she has linked do share a chamber.
pub spec fn Links.are_true_of(self, plumbing: [Plumbing]) -> Bool {
  every a: Char {
    every b: Char { not @has(a, b) or are_connected(a, b, plumbing) }
  }
}

pub spec fn Links.includes(self, earlier: Links) -> Bool {
  every a: Char {
    every b: Char { not earlier.has(a, b) or @has(a, b) }
  }
}

spec fn Links.has_knocks_of(self, chamber: Chamber) -> Bool {
  eruption = chamber.eruption else return true
  every knocked in eruption.knocks { @has(eruption.vent.name, knocked.name) }
}

pub spec fn Links.are_up_to_date(self, game: Game) -> Bool {
  every chamber in game.hill.chambers { @has_knocks_of(chamber) }
}

// A covered vent that knocks in time with an eruption is connected to it.
pub fn Links.observe(edit self, game: Game) {
  claim if (old self).are_true_of(game.hill.plumbing()) { @are_true_of(game.hill.plumbing()) }
  claim @includes(old self)
  claim @are_up_to_date(game)

  for i, chamber in game.hill.chambers {
    eruption = chamber.eruption else continue
    for knocked in eruption.knocks {
      spec before = self
      @join(eruption.vent.name, knocked.name)
      prove if before.are_true_of(game.hill.plumbing()) { @are_true_of(game.hill.plumbing()) } by {
        joining_keeps_links_true(
          before,
          self,
          eruption.vent.name,
          knocked.name,
          game.hill.plumbing(),
          i,
        )
      }
    }
  }
}

spec fn Links.ties_to_either(self, name: Char, a: Char, b: Char) -> Bool {
  name == a or name == b or @has(name, a) or @has(name, b)
}

// All that was linked to either of two vents is now linked together, and nothing else is new.
spec fn Links.is_join_of(self, earlier: Links, a: Char, b: Char) -> Bool {
  every x: Char {
    every y: Char {
      @has(x, y)
        == (earlier.has(x, y)
          or (earlier.ties_to_either(x, a, b) and earlier.ties_to_either(y, a, b)))
    }
  }
}

fn Links.join(edit self, a: Char, b: Char) {
  claim @is_join_of(old self, a, b)

  var joined = Set.of([a, b])
  for i, group in @groups {
    invariant every name: Char {
      joined.has(name)
        == (name == a
          or name == b
          or any done in @groups[..i] { done.has(name) and (done.has(a) or done.has(b)) })
    }

    if group.has(a) or group.has(b) { joined.extend(group) }
  }

  prove every name: Char { joined.has(name) == @ties_to_either(name, a, b) }
  @groups.retain(group => not group.has(a) and not group.has(b))
  merged = joined.keys().sorted()
  prove every name: Char { merged.has(name) == (old self).ties_to_either(name, a, b) }
  @groups.push(merged)
  prove @is_join_of(old self, a, b)
  spec unsorted = self
  @groups.sort()
  prove every x: Char {
    every y: Char { @has(x, y) == unsorted.has(x, y) }
  }
}

// A name is in only one chamber, so all that's linked to either vent is in the one that they share.
proof fn joining_keeps_links_true(
  before: Links,
  after: Links,
  a: Char,
  b: Char,
  plumbing: [Plumbing],
  i: Size,
) {
  require has_distinct_names(plumbing), before.are_true_of(plumbing), after.is_join_of(before, a, b)
  require i < plumbing.size, plumbing[i].has_vent(a), plumbing[i].has_vent(b)
  claim after.are_true_of(plumbing)

  prove every name: Char {
    not before.ties_to_either(name, a, b) or plumbing[i].has_vent(name)
  }
}
