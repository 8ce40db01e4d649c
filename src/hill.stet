// A whole mud volcano: its surface, its chambers and the deep reservoir that feeds them.
import ./chamber { Chamber, Plumbing, fills_steadily, keeps_the_rules }
import ./grid { Spot }
import ./ground { Flow, Ground }

pub type Hill {
  pub readonly ground: Ground,
  pub readonly chambers: List<Chamber>,
  pub readonly deep_mud: Size,
  // Where each unit that erupted in the latest turn went.
  pub readonly flows: List<Flow> = [],
}
  // No mud is ever made or lost.
  claim every method { @total_mud() == (old self).total_mud() }
  // The plumbing never changes.
  claim every method { @has_same_plumbing(old self) }
  // Her notes know a vent only by its name.
  claim has_distinct_names(@plumbing())
  // Mud stays where it settles.
  claim every method { @ground.builds_on(old @ground) }

pub spec fn Hill.total_mud(self) -> Int {
  @deep_mud + @chambers.sum(chamber => chamber.mud) + @ground.mud()
}

pub spec fn Hill.has_same_plumbing(self, other: Hill) -> Bool {
  @chambers.size == other.chambers.size
    and every i in 0..@chambers.size { @chambers[i].plumbing == other.chambers[i].plumbing }
}

pub spec fn Hill.has_vent_at(self, spot: Spot) -> Bool {
  any chamber in @chambers {
    any vent in chamber.plumbing.vents { vent.spot == spot }
  }
}

pub fn Hill.plumbing(self) -> List<Plumbing> { @chambers.map(chamber => chamber.plumbing) }

// No two chambers have a vent of the same name.
pub fn has_distinct_names(plumbing: [Plumbing]) -> Bool {
  every i in 0..plumbing.size {
    every j in 0..plumbing.size {
      i == j or plumbing[i].vents.all(vent => not plumbing[j].has_vent(vent.name))
    }
  }
}

pub fn Hill.new(take ground: Ground, plumbing: [Plumbing], deep_mud: Size) -> Hill {
  if not has_distinct_names(plumbing) { panic("two chambers have a vent of the same name") }
  Hill { ground, chambers: plumbing.map(pipes => Chamber.new(pipes)), deep_mud }
}

// Whether there's too little mud left underground for anything to erupt again.
pub fn Hill.is_spent(self) -> Bool {
  @deep_mud == 0 and not @chambers.any(chamber => chamber.is_full())
}

// `covered` has the spots where there's a stone or the geologist.
pub fn Hill.take_turn(edit self, covered: [Spot]) {
  claim @follows_from(old self, covered)
  claim @ground.spares(old @ground, covered)

  // Every chamber fills with every turn, while there's enough deep mud for them all.
  claim if old @deep_mud >= total_inflow(old @chambers) {
    every i in 0..@chambers.size { fills_steadily((old @chambers)[i], @chambers[i]) }
  }

  // She's never told that the mud has run out while something could still erupt.
  claim if (old self).is_spent() {
    @is_spent() and @chambers.all(chamber => chamber.eruption is none)
  }

  // Mud only reaches the surface through a vent that erupts.
  claim @ground.has_gained_only_from(@flows, old @ground)
  claim every flow in @flows {
    any chamber in @chambers { chamber.erupts_at(flow.source()) }
  }

  // All that erupts comes out, and each unit lands where its flow ends.
  claim @flows.size == @chambers.sum(chamber => chamber.erupted_units())
  claim @ground.has_received(@flows, old @ground)

  // Each unit takes the steepest way over the mud that came before it, even from another vent.
  claim (old @ground).guides(@flows, covered)

  // Fresh mud is wet for three turns, and all other mud gets a turn drier.
  claim every spot: Spot {
    (was, tile) = ((old @ground).at(spot), @ground.at(spot))
    tile.wet_turns == if tile.mud > was.mud { 3 } else { max(was.wet_turns - 1, 0) }
  }

  @ground.dry()
  @flows.clear()
  for done, edit chamber in @chambers {
    invariant @deep_mud >= old @deep_mud - total_inflow((old @chambers)[..done])

    chamber.take_turn(edit @deep_mud, covered)
    if chamber.eruption is some(eruption) {
      spec before = @ground
      flows = @ground.pour(eruption.vent.spot, eruption.units, covered, edit @deep_mud)
      proof ground.pours_add_up(old @ground, @flows, before, flows, covered)
      @flows.append(flows)
    }
  }
}

spec fn total_inflow(chambers: [Chamber]) -> Int {
  chambers.sum(chamber => chamber.plumbing.inflow)
}

pub spec fn Hill.follows_from(self, before: Hill, covered: [Spot]) -> Bool {
  @chambers.size == before.chambers.size
    and every i in 0..@chambers.size { keeps_the_rules(before.chambers[i], @chambers[i], covered) }
}
