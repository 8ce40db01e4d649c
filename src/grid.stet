// Places on the map. Every hill is the same size, which fills an 80 by 24 terminal.

pub const columns = 13
pub const rows = 8
pub const spot_count = columns * rows

pub type Column = Int where 0 <= it < columns
pub type Row = Int where 0 <= it < rows
pub data Spot { column: Column, row: Row }

pub table Direction | across: Int | down: Int {
  north             | 0           | -1
  east              | 1           | 0
  south             | 0           | 1
  west              | -1          | 0
}

pub table Direction.opposite(self) -> Direction {
  :north => :south
  :east  => :west
  :south => :north
  :west  => :east
}

// The spot's position in reading order.
pub fn Spot.index(self) -> Size { @row * columns + @column }

// Every spot, in reading order.
pub const spots: List<Spot> =
  List.filled_by(spot_count, i => Spot { column: i % columns, row: i / columns })

// The number of steps between two spots, if nothing is in the way.
pub fn Spot.distance(self, other: Spot) -> Int {
  (@column - other.column).abs() + (@row - other.row).abs()
}

pub fn Spot.neighbors(self) -> List<Spot> {
  Direction.all.filter_map(direction => @toward(direction))
}

// Returns none at the edge of the map.
pub fn Spot.toward(self, direction: Direction) -> Spot? {
  column = try Column.of(@column + direction.across)
  row = try Row.of(@row + direction.down)
  Spot { column, row }
}

pub spec fn are_neighbors(a: Spot, b: Spot) -> Bool {
  (a.column - b.column).abs() + (a.row - b.row).abs() == 1
}

pub proof fn neighbors_lie_in_a_direction(from: Spot) {
  claim every to: Spot {
    are_neighbors(from, to) == any direction in Direction.all { from.toward(direction) == to }
  }
}

expect Spot { column: 3, row: 2 }.toward(:north) == Spot { column: 3, row: 1 }
expect Spot { column: 0, row: 2 }.toward(:west) is none
expect Spot { column: 12, row: 2 }.toward(:east) is none
