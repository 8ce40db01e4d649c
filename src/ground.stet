// The surface of a hill, and how mud flows over it and dries.
import ./grid { Direction, Spot, are_neighbors, spot_count }

// A sinkhole is lower than anything else, so mud that passes one always falls in.
pub const sinkhole_level = -1
pub const water_level = 0
pub const drying_turns = 3

pub type RockLevel = Int where sinkhole_level <= it <= 9
pub type Surface = sinkhole | water | rock | wet_mud | dry_mud

// Each unit of mud raises a tile by one level.
pub data Tile { rock: RockLevel, mud: Size = 0, wet_turns: Size = 0, has_stone: Bool = false }

pub fn Tile.height(self) -> Int { @rock + @mud }

pub fn Tile.surface(self) -> Surface {
  if @rock == sinkhole_level { return :sinkhole }
  if @mud > 0 {
    return if @wet_turns > 0 { :wet_mud } else { :dry_mud }
  }

  if @rock == water_level { :water } else { :rock }
}

pub fn Tile.is_firm(self) -> Bool { @surface() is :rock | :dry_mud }

pub data Ground { tiles: [Tile; spot_count] }

pub fn Ground.at(self, spot: Spot) -> Tile { @tiles[spot.index()] }

pub spec fn Ground.mud(self) -> Int { @tiles.sum(tile => tile.mud) }

// Where mud rolls next: the lowest neighbor that's lower, going around stones and the geologist.
fn Ground.downhill(self, from: Spot, geologist: Spot) -> Spot? {
  claim if result is some(to) { @can_flow(from, to, geologist) }

  var lowest: Spot? = none
  for direction in Direction.all {
    next = from.toward(direction) else continue
    if next == geologist or @at(next).has_stone { continue }
    if @at(next).height() < @at(lowest else from).height() { lowest = next }
  }

  lowest
}

spec fn Ground.can_flow(self, from: Spot, to: Spot, geologist: Spot) -> Bool {
  are_neighbors(from, to)
    and @at(to).height() < @at(from).height()
    and to != geologist
    and not @at(to).has_stone
}

// The way that one unit of mud goes. It rolls over the spots in `passed`, and stops at `end`.
pub data Flow { passed: List<Spot>, end: Spot }

pub fn Ground.flow_from(self, vent: Spot, geologist: Spot) -> Flow {
  claim @at(result.end).height() <= @at(vent).height()
  claim result.end == vent or (result.end != geologist and not @at(result.end).has_stone)

  var passed = List<Spot>(), end = vent
  while @downhill(end, geologist) is some(next) {
    passed.push(end)
    end = next
  }

  Flow { passed, end }
}

// Leaves a unit of wet mud on a spot. Returns false if a sinkhole swallowed it instead.
pub fn Ground.settle(edit self, spot: Spot) -> Bool {
  claim @mud() == (old self).mud() + if result { 1 } else { 0 }

  edit tile = @tiles[spot.index()]
  if tile.surface() is :sinkhole { return false }
  tile.mud += 1
  tile.wet_turns = drying_turns
  true
}

pub fn Ground.dry(edit self) {
  claim @mud() == (old self).mud()

  for edit tile in @tiles {
    if tile.wet_turns > 0 { tile.wet_turns -= 1 }
  }
}
