// An underground chamber: when it fills, which vent bubbles, and which erupts.
import ./grid { Spot }

pub data Vent { name: Char, spot: Spot, resistance: Int }

pub type Units = Size where it >= 1

// A chamber takes in `inflow` units a turn, until it holds `capacity`.
pub data Plumbing { capacity: Units, inflow: Units, vents: List<Vent> }

pub fn Plumbing.has_vent(self, name: Char) -> Bool { @vents.any(vent => vent.name == name) }

// As the chamber empties, it knocks under each of its vents that's covered.
pub data Eruption { vent: Vent, units: Size, knocks: List<Vent> }

pub type Chamber {
  pub readonly plumbing: Plumbing,
  pub readonly mud: Size = 0,
  // A vent bubbles until the chamber empties, even if it's covered in the meantime. Otherwise
  // stepping on and off it would put the eruption off for ever.
  pub readonly bubbling: List<Vent> = [],
  // This lasts only for the turn in which it happened.
  pub readonly eruption: Eruption? = none,
}
  claim @mud <= @plumbing.capacity
  // Only a full chamber bubbles, and never on the turn that it erupts.
  claim @bubbling.is_empty() or (@mud == @plumbing.capacity and @eruption is none)
  // An eruption only involves the chamber's own vents.
  claim if @eruption is some(eruption) {
    @plumbing.vents.has(eruption.vent)
      and every vent in eruption.knocks { @plumbing.vents.has(vent) }
  }

pub fn Chamber.new(take plumbing: Plumbing) -> Chamber { Chamber { plumbing } }

pub fn Chamber.is_full(self) -> Bool { @mud == @plumbing.capacity }

pub spec fn is_easiest_open(vent: Vent, plumbing: Plumbing, covered: [Spot]) -> Bool {
  plumbing.vents.has(vent) and not covered.has(vent.spot) and every other in plumbing.vents {
    covered.has(other.spot) or vent.resistance <= other.resistance
  }
}

pub fn Chamber.easiest_open_vent(self, covered: [Spot]) -> Vent? {
  claim if result is some(vent) { is_easiest_open(vent, @plumbing, covered) }
  claim (result is none) == every vent in @plumbing.vents { covered.has(vent.spot) }

  @plumbing.vents.filter(vent => not covered.has(vent.spot)).min_by(vent => vent.resistance)
}

// What one turn may do to a chamber.
pub spec fn keeps_the_rules(before: Chamber, after: Chamber, covered: [Spot]) -> Bool {
  after.plumbing == before.plumbing
    and erupts_fairly(before, after, covered)
    and never_stalls(before, after, covered)
    and warns_truly(before, after, covered)
}

// Only a full chamber erupts, and all of it comes out of the easiest open vent, which was already
// bubbling. It knocks under just those of its vents that are covered.
pub spec fn erupts_fairly(before: Chamber, after: Chamber, covered: [Spot]) -> Bool {
  eruption = after.eruption else return after.mud >= before.mud
  before.mud == before.plumbing.capacity
    and is_easiest_open(eruption.vent, before.plumbing, covered)
    and before.bubbling.has(eruption.vent)
    and eruption.units == before.mud
    and (every vent in before.plumbing.vents {
      eruption.knocks.has(vent) == covered.has(vent.spot)
    })
    and after.mud == 0
    and after.bubbling.is_empty()
}

// A full chamber with an open vent erupts, unless its easiest open vent only now starts to bubble.
pub spec fn never_stalls(before: Chamber, after: Chamber, covered: [Spot]) -> Bool {
  before.mud < before.plumbing.capacity
    or before.plumbing.vents.all(vent => covered.has(vent.spot))
    or after.eruption is not none
    or (after.bubbling.last() is some(vent)
      and is_easiest_open(vent, before.plumbing, covered)
      and not before.bubbling.has(vent)
      and after.bubbling == before.bubbling + [vent])
}

// Only the easiest open vent starts to bubble, and none stops until the chamber erupts.
pub spec fn warns_truly(before: Chamber, after: Chamber, covered: [Spot]) -> Bool {
  (every vent in after.bubbling {
    before.bubbling.has(vent) or is_easiest_open(vent, before.plumbing, covered)
  }) and (after.eruption is not none or every vent in before.bubbling { after.bubbling.has(vent) })
}

// Unless it has erupted, a chamber has gained its inflow, or as much as it had room for.
pub spec fn fills_steadily(before: Chamber, after: Chamber) -> Bool {
  after.eruption is not none
    or after.mud == min(before.mud + before.plumbing.inflow, before.plumbing.capacity)
}

pub spec fn Chamber.erupted_units(self) -> Int { @eruption?.units else 0 }

pub spec fn Chamber.erupts_at(self, spot: Spot) -> Bool {
  @eruption is some(eruption) and eruption.vent.spot == spot
}

// Erupts, or else fills from the deep reservoir.
pub fn Chamber.take_turn(edit self, edit deep_mud: Size, covered: [Spot]) {
  claim keeps_the_rules(old self, self, covered)
  claim deep_mud + @mud + @erupted_units() == old deep_mud + old @mud
  claim deep_mud >= old deep_mud - @plumbing.inflow
  claim if old deep_mud >= @plumbing.inflow { fills_steadily(old self, self) }

  @eruption = none
  outlet = @easiest_open_vent(covered)
  if @is_full() and outlet is some(vent) and @bubbling.has(vent) {
    knocks = @plumbing.vents.filter(other => covered.has(other.spot))
    @eruption = Eruption { vent, units: @mud, knocks }
    @mud = 0
    @bubbling.clear()
    return
  }

  drawn = min(min(@plumbing.inflow, @plumbing.capacity - @mud), deep_mud)
  deep_mud -= drawn
  @mud += drawn
  if @is_full() and outlet is some(vent) and not @bubbling.has(vent) { @bubbling.push(vent) }
}
