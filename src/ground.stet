// The surface of a hill, and how mud flows over it and dries.
import ./grid { Direction, Spot, are_neighbors, spot_count }

// A sinkhole is lower than anything else, so mud that passes one always falls in.
pub const sinkhole_level = -1
pub const water_level = 0
pub const drying_turns = 3

pub type RockLevel = Int where sinkhole_level <= it <= 9
pub type Surface = sinkhole | water | rock | wet_mud | dry_mud

// Each unit of mud raises a tile by one level.
pub data Tile { rock: RockLevel, mud: Size = 0, wet_turns: Size = 0 }

pub fn Tile.height(self) -> Int { @rock + @mud }

pub fn Tile.surface(self) -> Surface {
  if @rock == sinkhole_level { return :sinkhole }
  if @mud > 0 {
    return if @wet_turns > 0 { :wet_mud } else { :dry_mud }
  }

  if @rock == water_level { :water } else { :rock }
}

pub fn Tile.is_firm(self) -> Bool {
  claim result
    == (@rock >= water_level and @rock + @mud > water_level and (@mud == 0 or @wet_turns == 0))

  @surface() is :rock | :dry_mud
}

pub data Ground { tiles: [Tile; spot_count] }

pub fn Ground.at(self, spot: Spot) -> Tile { @tiles[spot.index()] }

// Whether two spots differ by more than the one level that a person can step up or down.
pub fn Ground.is_cliff(self, a: Spot, b: Spot) -> Bool {
  (@at(a).height() - @at(b).height()).abs() > 1
}

pub spec fn Ground.mud(self) -> Int { @tiles.sum(tile => tile.mud) }

// Where mud rolls next: the lowest neighbor that's lower and isn't covered.
fn Ground.downhill(self, from: Spot, covered: [Spot]) -> Spot? {
  claim if result is some(to) {
    @is_steepest_way(from, to, covered)
  } else {
    @holds_mud(from, covered)
  }

  var lowest: Spot? = none
  for direction in Direction.all {
    next = from.toward(direction) else continue
    if covered.has(next) { continue }
    if @at(next).height() < @at(lowest else from).height() { lowest = next }
  }

  lowest
}

spec fn Ground.can_flow(self, from: Spot, to: Spot, covered: [Spot]) -> Bool {
  are_neighbors(from, to) and @at(to).height() < @at(from).height() and not covered.has(to)
}

// Ties go north, east, south and then west.
spec fn tie_order(from: Spot, to: Spot) -> Int {
  if to.row < from.row { return 0 }
  if to.column > from.column { return 1 }
  if to.row > from.row { 2 } else { 3 }
}

spec fn Ground.is_steepest_way(self, from: Spot, to: Spot, covered: [Spot]) -> Bool {
  @can_flow(from, to, covered) and every other: Spot {
    not @can_flow(from, other, covered)
      or @at(to).height() < @at(other).height()
      or (@at(to).height() == @at(other).height() and tie_order(from, to) <= tie_order(from, other))
  }
}

spec fn Ground.holds_mud(self, spot: Spot, covered: [Spot]) -> Bool {
  every to: Spot { not @can_flow(spot, to, covered) }
}

// The way that one unit of mud goes. It rolls over the spots in `passed`, and stops at `end`.
pub data Flow { passed: List<Spot>, end: Spot }

pub spec fn Flow.source(self) -> Spot { @passed.first() else @end }

// Each spot of the course is the steepest way down from the one before.
spec fn Ground.runs_downhill(self, course: [Spot], covered: [Spot]) -> Bool {
  every i in 1..course.size { @is_steepest_way(course[i - 1], course[i], covered) }
}

// The flow takes the steepest way down, until there's none.
spec fn Ground.is_route(self, flow: Flow, covered: [Spot]) -> Bool {
  @runs_downhill(flow.passed + [flow.end], covered) and @holds_mud(flow.end, covered)
}

pub fn Ground.flow_from(self, vent: Spot, covered: [Spot]) -> Flow {
  claim result.source() == vent
  claim @is_route(result, covered)
  claim result.end == vent or @at(result.end).height() < @at(vent).height()
  claim result.end == vent or not covered.has(result.end)

  var passed = List<Spot>(), end = vent
  while @downhill(end, covered) is some(next) {
    decreases @at(end).height() - sinkhole_level

    passed.push(end)
    end = next
  }

  Flow { passed, end }
}

// Lets mud out of a vent, a unit at a time. What falls into a sinkhole goes back to `deep_mud`.
pub fn Ground.pour(
  edit self,
  vent: Spot,
  units: Size,
  covered: [Spot],
  edit deep_mud: Size,
) -> List<Flow> {
  require not covered.has(vent)
  claim @mud() + deep_mud == (old self).mud() + old deep_mud + units
  claim @spares(old self, covered)
  claim @builds_on(old self)
  claim result.size == units and every flow in result { flow.source() == vent }
  claim @has_gained_only_from(result, old self)
  claim @has_received(result, old self)
  claim (old self).guides(result, covered)

  // However much comes out, it piles up nowhere higher than the vent itself.
  claim @has_risen_at_most_to(@at(vent).height(), old self)

  var flows = List<Flow>()
  for _ in 0..units {
    flow = @flow_from(vent, covered)
    edit tile = @tiles[flow.end.index()]
    if tile.surface() is :sinkhole {
      deep_mud += 1
    } else {
      tile.mud += 1
      tile.wet_turns = drying_turns
    }

    flows.push(flow)
  }

  flows
}

// The rock is as it was, and no mud that had settled has moved.
pub spec fn Ground.builds_on(self, before: Ground) -> Bool {
  every i in 0..spot_count {
    @tiles[i].rock == before.tiles[i].rock and @tiles[i].mud >= before.tiles[i].mud
  }
}

pub spec fn Ground.has_gained_only_from(self, flows: [Flow], before: Ground) -> Bool {
  every spot: Spot {
    @at(spot).mud == before.at(spot).mud or any flow in flows { flow.end == spot }
  }
}

// Each unit lies where its flow ended, unless that's a sinkhole.
pub spec fn Ground.has_received(self, flows: [Flow], before: Ground) -> Bool {
  every spot: Spot {
    landed = if before.at(spot).rock < 0 { 0 } else { flows.count(flow => flow.end == spot) }
    @at(spot).mud == before.at(spot).mud + landed
  }
}

// The flow is a route over this ground, as the earlier flows have left it.
spec fn Ground.leads_after(self, earlier: [Flow], flow: Flow, covered: [Spot]) -> Bool {
  any later: Ground {
    later.builds_on(self) and later.has_received(earlier, self) and later.is_route(flow, covered)
  }
}

pub spec fn Ground.guides(self, flows: [Flow], covered: [Spot]) -> Bool {
  every i in 0..flows.size { @leads_after(flows[..i], flows[i], covered) }
}

// One pour after another is like a single pour over the ground that the first began on.
pub proof fn pours_add_up(
  start: Ground,
  first: [Flow],
  between: Ground,
  second: [Flow],
  covered: [Spot],
) {
  require start.guides(first, covered), between.guides(second, covered)
  require between.builds_on(start), between.has_received(first, start)
  claim start.guides(first + second, covered)
}

spec fn Ground.has_shape_of(self, other: Ground) -> Bool {
  every spot: Spot { @at(spot).height() == other.at(spot).height() }
}

proof fn routes_are_unique(a: Ground, b: Ground, on_a: Flow, on_b: Flow, covered: [Spot]) {
  require a.has_shape_of(b), on_a.source() == on_b.source()
  require a.is_route(on_a, covered), b.is_route(on_b, covered)
  claim on_a.end == on_b.end

  (first, second) = (on_a.passed + [on_a.end], on_b.passed + [on_b.end])
  courses_agree(a, b, first, second, covered, min(on_a.passed.size, on_b.passed.size))
}

proof fn courses_agree(a: Ground, b: Ground, on_a: [Spot], on_b: [Spot], covered: [Spot], at: Int) {
  require 0 <= at < min(on_a.size, on_b.size), a.has_shape_of(b), on_a[0] == on_b[0]
  require a.runs_downhill(on_a, covered), b.runs_downhill(on_b, covered)
  claim on_a[at] == on_b[at]

  if at > 0 { courses_agree(a, b, on_a, on_b, covered, at - 1) }
}

// The first units out of a vent land in the same places, however many come after them.
pub proof fn pours_begin_alike(ground: Ground, few: [Flow], many: [Flow], covered: [Spot]) {
  require few.size <= many.size, every i in 0..few.size { few[i].source() == many[i].source() }
  require ground.guides(few, covered), ground.guides(many, covered)
  claim every i in 0..few.size { few[i].end == many[i].end }
  claim every spot: Spot {
    few.count(flow => flow.end == spot) == many[..few.size].count(flow => flow.end == spot)
  }

  if few.size > 0 {
    last = few.size - 1
    pours_begin_alike(ground, few[..last], many, covered)
    prove every a: Ground {
      if a.builds_on(ground)
          and a.has_received(few[..last], ground)
          and a.is_route(few[last], covered) {
        few[last].end == many[last].end
      }
    } by {
      prove every b: Ground {
        if b.builds_on(ground)
            and b.has_received(many[..last], ground)
            and b.is_route(many[last], covered) {
          few[last].end == many[last].end
        }
      } by {
        routes_are_unique(a, b, few[last], many[last], covered)
      }
    }
  }
}

spec fn Ground.has_risen_at_most_to(self, height: Int, before: Ground) -> Bool {
  every i in 0..spot_count {
    @tiles[i].mud == before.tiles[i].mud or @tiles[i].height() <= height
  }
}

// No mud has landed on these spots since `before`, and they're no wetter.
pub spec fn Ground.spares(self, before: Ground, spots: [Spot]) -> Bool {
  every spot in spots {
    @at(spot).rock == before.at(spot).rock
      and @at(spot).mud == before.at(spot).mud
      and @at(spot).wet_turns <= before.at(spot).wet_turns
  }
}

pub fn Ground.dry(edit self) {
  claim @mud() == (old self).mud()
  claim every i in 0..spot_count {
    @tiles[i] == Tile { ..(old @tiles)[i], wet_turns: max((old @tiles)[i].wet_turns - 1, 0) }
  }

  for edit tile in @tiles {
    if tile.wet_turns > 0 { tile.wet_turns -= 1 }
  }
}
