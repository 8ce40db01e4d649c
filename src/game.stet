// The geologist on a hill: what she can do, and the turn that follows.
import ./grid { Direction, Spot, are_neighbors }
import ./hill { Hill }
import ./layout { Layout }

// `stone` picks up the stone at her feet, or puts down the one that she's carrying.
pub type Action = walk(Direction) | wait | stone

pub type Refusal =
  | edge
  | sinkhole
  | water
  | wet_mud
  | too_high
  | too_low
  | no_stone
  | stone_in_the_way
  | already_won

// A sign that the hill may be lost, though play goes on.
pub type Trouble = out_of_mud | hemmed_in

pub type Game {
  pub readonly hill: Hill,
  pub readonly geologist: Spot,
  pub readonly notebook: Spot,
  // These are the stones on the ground.
  pub readonly stones: List<Spot>,
  pub readonly is_carrying: Bool = false,
  pub readonly turn: Size = 0,
}
  claim every method { @hill.total_mud() == (old @hill).total_mud() }
  claim every method { @hill.has_same_plumbing(old @hill) }
  claim every method { @hill.ground.builds_on(old @hill.ground) }
  claim every method { @stone_count() == (old self).stone_count() }
  // She's never left in water, in a sinkhole or in wet mud.
  claim every method { @is_on_firm_ground() or not (old self).is_on_firm_ground() }

spec fn Game.stone_count(self) -> Int {
  @stones.size + if @is_carrying { 1 } else { 0 }
}

spec fn Game.is_on_firm_ground(self) -> Bool { @hill.ground.at(@geologist).is_firm() }

// What no number of turns can change.
pub spec fn Game.could_follow(self, start: Game) -> Bool {
  @hill.total_mud() == start.hill.total_mud()
    and @hill.has_same_plumbing(start.hill)
    and @stone_count() == start.stone_count()
    and @notebook == start.notebook
    and (@is_on_firm_ground() or not start.is_on_firm_ground())
}

pub fn Game.new(take layout: Layout) -> Game {
  Layout { hill, start, notebook, stones } = take layout
  Game { hill, geologist: start, notebook, stones }
}

pub fn Game.is_won(self) -> Bool { @geologist == @notebook }

// The spots at which a vent is closed, and which mud flows around.
pub fn Game.covered(self) -> List<Spot> {
  claim every spot: Spot {
    result.has(spot) == (spot == @geologist or @stones.has(spot))
  }

  @stones + [@geologist]
}

// She can step to firm ground that's next to her, and at most one level up or down.
spec fn Game.can_step(self, from: Spot, to: Spot) -> Bool {
  are_neighbors(from, to)
    and @hill.ground.at(to).is_firm()
    and -1 <= @hill.ground.at(to).height() - @hill.ground.at(from).height() <= 1
}

// Returns where a step would lead, or fails with the reason that she can't take it.
fn Game.step_from(self, from: Spot, direction: Direction) -> Spot {
  claim succeeds == (from.toward(direction) is some(next) and @can_step(from, next))
  claim if succeeds { from.toward(direction) == result }

  to = from.toward(direction) else fail Refusal.edge
  tile = @hill.ground.at(to)
  match tile.surface() {
    :sinkhole => fail Refusal.sinkhole
    :water => fail Refusal.water
    :wet_mud => fail Refusal.wet_mud
    :rock | :dry_mud => {}
  }

  if @hill.ground.is_cliff(from, to) {
    fail if tile.height() > @hill.ground.at(from).height() {
      Refusal.too_high
    } else {
      Refusal.too_low
    }
  }

  to
}

spec fn Game.steps_stay_in(self, region: Set<Spot>, from: Spot) -> Bool {
  every to: Spot { not @can_step(from, to) or region.has(to) }
}

// She's in the region, and no step leads out of it.
spec fn Game.is_confined_to(self, region: Set<Spot>) -> Bool {
  region.has(@geologist) and every from in region { @steps_stay_in(region, from) }
}

// A spot is within reach if no region can confine her without it.
spec fn Game.is_within_reach(self, spot: Spot) -> Bool {
  every region: Set<Spot> { not @is_confined_to(region) or region.has(spot) }
}

// The spots that she could walk to if the ground stayed as it is.
pub fn Game.reachable(self) -> Set<Spot> {
  claim terminates

  // It misses none of them, and has no others.
  claim @is_confined_to(result)
  claim every spot in result { @is_within_reach(spot) }

  var found = Set.of([@geologist]), unexplored: List<Spot> = [@geologist]
  while unexplored.pop() is some(from) {
    decreases grid.spot_count - found.size + unexplored.size
    invariant found.has(@geologist)
    invariant every spot in found { @is_within_reach(spot) }
    invariant every spot in unexplored { @is_within_reach(spot) }
    invariant every spot in found { unexplored.has(spot) or @steps_stay_in(found, spot) }

    spec waiting = unexplored.size - found.size
    proof pigeonhole_in_range(found.keys(), spot => spot.index(), 0, grid.spot_count)
    for i, direction in Direction.all {
      invariant unexplored.size - found.size == waiting
      invariant found.has(@geologist)
      invariant every spot in found { @is_within_reach(spot) }
      invariant every spot in unexplored { @is_within_reach(spot) }
      invariant every spot in found {
        spot == from or unexplored.has(spot) or @steps_stay_in(found, spot)
      }

      invariant every tried in Direction.all[..i] {
        if from.toward(tried) is some(next) and @can_step(from, next) { found.has(next) }
      }

      to = @step_from(from, direction) catch Refusal(_) { continue }
      if not found.has(to) {
        found.add(to)
        unexplored.push(to)
      }
    }

    proof pigeonhole_in_range(found.keys(), spot => spot.index(), 0, grid.spot_count)
    proof grid.neighbors_lie_in_a_direction(from)
    prove @steps_stay_in(found, from)
  }

  found
}

// Whether she can't walk to the notebook or to any vent.
pub fn Game.is_hemmed_in(self) -> Bool {
  claim result == every spot in @reachable() { spot != @notebook and not @hill.has_vent_at(spot) }

  reachable = @reachable()
  vents = @hill.chambers.flat_map(chamber => chamber.plumbing.vents)
  not reachable.has(@notebook) and not vents.any(vent => reachable.has(vent.spot))
}

pub fn Game.trouble(self) -> Trouble? {
  if @hill.is_spent() { :out_of_mud } else if @is_hemmed_in() { :hemmed_in } else { none }
}

spec fn Game.allows(self, action: Action) -> Bool {
  @geologist != @notebook and match action {
    :walk(direction) => @geologist.toward(direction) is some(to) and @can_step(@geologist, to)
    :wait => true
    :stone => @is_carrying != @stones.has(@geologist)
  }
}

// She and the stones have stayed put, and all that erupted has flowed over the ground as it was.
pub spec fn Game.follows_wait(self, before: Game) -> Bool {
  @hill.follows_from(before.hill, before.covered())
    and before.hill.ground.guides(@hill.flows, before.covered())
    and @hill.flows.size == @hill.chambers.sum(chamber => chamber.erupted_units())
    and every flow in @hill.flows {
      any chamber in @hill.chambers { chamber.erupts_at(flow.source()) }
    }
}

// Plays one turn. If the action is refused, no time passes.
pub fn Game.play(edit self, action: Action) {
  claim terminates
  claim if fails { identical(self, old self) }
  claim succeeds == (old self).allows(action)
  claim if succeeds { @turn == old @turn + 1 }
  claim if succeeds and action is :walk(direction) {
    (old @geologist).toward(direction) == @geologist
  } else {
    @geologist == old @geologist
  }

  // A stone only moves when she picks it up or puts it down, and only at her feet.
  claim if succeeds { (@is_carrying != old @is_carrying) == (action is :stone) }
  claim every spot: Spot {
    @stones.has(spot) == (old @stones).has(spot) or (action is :stone and spot == @geologist)
  }

  claim if succeeds { @hill.follows_from(old @hill, @covered()) }
  claim if succeeds { @hill.ground.spares(old @hill.ground, @covered()) }
  claim if succeeds and action is :wait { @follows_wait(old self) }
  claim @geologist == old @geologist or are_neighbors(old @geologist, @geologist)
  claim (
    @hill.ground.at(@geologist).height() - (old @hill.ground).at(old @geologist).height()
  ).abs() <= 1

  if @is_won() { fail Refusal.already_won }
  match action {
    :walk(direction) => @geologist = @step_from(@geologist, direction)
    :wait => {}
    :stone => @move_stone()
  }

  @hill.take_turn(@covered())
  @turn += 1
}

fn Game.move_stone(edit self) {
  underfoot = @stones.find(@geologist)
  if @is_carrying {
    if underfoot is not none { fail Refusal.stone_in_the_way }
    @stones.push(@geologist)
  } else {
    @stones.remove(underfoot else fail Refusal.no_stone)
  }

  @is_carrying = not @is_carrying
}
