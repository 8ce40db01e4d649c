// The part of her notes that says which vents are connected, and the proof that it's never wrong.
import ./chamber { Chamber, Plumbing }
import ./game { Game }
import ./hill { has_distinct_names }

// Groups of vents that she knows to share a chamber, each in alphabetical order.
pub type Links { pub readonly groups: List<List<Char>> }

pub fn Links.new() -> Links { Links { groups: [] } }

spec fn Links.has(self, a: Char, b: Char) -> Bool {
  any group in @groups { group.has(a) and group.has(b) }
}

spec fn are_connected(a: Char, b: Char, plumbing: [Plumbing]) -> Bool {
  any pipes in plumbing { pipes.has_vent(a) and pipes.has_vent(b) }
}

// Any two vents that she has linked do share a chamber.
pub spec fn Links.are_true_of(self, plumbing: [Plumbing]) -> Bool {
  every a: Char {
    every b: Char { not @has(a, b) or are_connected(a, b, plumbing) }
  }
}

pub spec fn Links.includes(self, earlier: Links) -> Bool {
  every a: Char {
    every b: Char { not earlier.has(a, b) or @has(a, b) }
  }
}

spec fn Links.has_knocks_of(self, chamber: Chamber) -> Bool {
  eruption = chamber.eruption else return true
  every knocked in eruption.knocks { @has(eruption.vent.name, knocked.name) }
}

pub spec fn Links.are_up_to_date(self, game: Game) -> Bool {
  every chamber in game.hill.chambers { @has_knocks_of(chamber) }
}

// A covered vent that knocks in time with an eruption is connected to it.
pub fn Links.observe(edit self, game: Game) {
  claim if (old self).are_true_of(game.hill.plumbing()) { @are_true_of(game.hill.plumbing()) }
  claim @includes(old self)
  claim @are_up_to_date(game)

  spec plumbing = game.hill.plumbing()
  for i, chamber in game.hill.chambers {
    eruption = chamber.eruption else continue
    for knocked in eruption.knocks {
      spec before = self
      @join(eruption.vent.name, knocked.name)
      prove if before.are_true_of(plumbing) { @are_true_of(plumbing) } by {
        joining_keeps_links_true(before, self, eruption.vent.name, knocked.name, plumbing, i)
      }
    }
  }
}

spec fn Links.ties_to_either(self, name: Char, a: Char, b: Char) -> Bool {
  name == a or name == b or @has(name, a) or @has(name, b)
}

// All that was linked to either of two vents is now linked together, and nothing else is new.
spec fn Links.is_join_of(self, earlier: Links, a: Char, b: Char) -> Bool {
  every x: Char {
    every y: Char {
      @has(x, y)
        == (earlier.has(x, y)
          or (earlier.ties_to_either(x, a, b) and earlier.ties_to_either(y, a, b)))
    }
  }
}

fn Links.join(edit self, a: Char, b: Char) {
  claim @is_join_of(old self, a, b)

  var joined = Set.of([a, b])
  for i, group in @groups {
    invariant every name: Char {
      joined.has(name)
        == (name == a
          or name == b
          or any done in @groups[..i] { done.has(name) and (done.has(a) or done.has(b)) })
    }

    if group.has(a) or group.has(b) { joined.extend(group) }
  }

  prove every name: Char { joined.has(name) == @ties_to_either(name, a, b) }
  @groups.retain(group => not group.has(a) and not group.has(b))
  merged = joined.keys().sorted()
  prove every name: Char { merged.has(name) == (old self).ties_to_either(name, a, b) }
  @groups.push(merged)
  prove @is_join_of(old self, a, b)
  spec unsorted = self
  @groups.sort()
  prove every x: Char {
    every y: Char { @has(x, y) == unsorted.has(x, y) }
  }
}

// A name is in only one chamber, so all that's linked to either vent is in the one that they share.
proof fn joining_keeps_links_true(
  before: Links,
  after: Links,
  a: Char,
  b: Char,
  plumbing: [Plumbing],
  i: Size,
) {
  require has_distinct_names(plumbing), before.are_true_of(plumbing), after.is_join_of(before, a, b)
  require i < plumbing.size, plumbing[i].has_vent(a), plumbing[i].has_vent(b)
  claim after.are_true_of(plumbing)

  prove every name: Char {
    not before.ties_to_either(name, a, b) or plumbing[i].has_vent(name)
  }
}
