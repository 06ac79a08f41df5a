// The map is a grid of cells, numbered row by row from its north-west corner.
import vectors

pub const columns = 60
pub const rows = 40
pub const cell_count = columns * rows

pub type Cell = Int where 0 <= it < cell_count

// The cases go clockwise. `stride` is the distance to that neighbor, in tenths of a cell.
pub table Direction | dx: Int | dy: Int | stride: Int | label: Str {
  north             | 0       | -1      | 10          | "north"
  north_east        | 1       | -1      | 14          | "north-east"
  east              | 1       | 0       | 10          | "east"
  south_east        | 1       | 1       | 14          | "south-east"
  south             | 0       | 1       | 10          | "south"
  south_west        | -1      | 1       | 14          | "south-west"
  west              | -1      | 0       | 10          | "west"
  north_west        | -1      | -1      | 14          | "north-west"
}

// Turns clockwise, or the other way if `eighths` is negative.
pub fn Direction.turned(self, eighths: Int) -> Direction {
  Direction.all[(Int(self) + eighths).floor_mod(8)]
}

pub fn Direction.opposite(self) -> Direction {
  claim result.dx == -@dx and result.dy == -@dy

  @turned(4)
}

pub fn Direction.is_diagonal(self) -> Bool { @dx != 0 and @dy != 0 }

pub fn column_of(cell: Cell) -> Int { cell % columns }
pub fn row_of(cell: Cell) -> Int { cell / columns }

// This is none for a place that's off the map.
pub fn cell_at(column: Int, row: Int) -> Cell? {
  claim (result is none) == not (0 <= column < columns and 0 <= row < rows)
  claim if result is some(cell) { column_of(cell) == column and row_of(cell) == row }

  if 0 <= column < columns and 0 <= row < rows { row * columns + column } else { none }
}

pub fn neighbor(cell: Cell, direction: Direction) -> Cell? {
  // The rules about slopes and routes rest on this, so it doesn't lean on the table's columns.
  spec column = cell % columns + match direction {
    :north_east | :east | :south_east => 1
    :north_west | :west | :south_west => -1
    :north | :south => 0
  }

  spec row = cell / columns + match direction {
    :south_west | :south | :south_east => 1
    :north_west | :north | :north_east => -1
    :east | :west => 0
  }

  claim (result is none) == not (0 <= column < columns and 0 <= row < rows)
  claim if result is some(other) { other == row * columns + column }

  cell_at(column_of(cell) + direction.dx, row_of(cell) + direction.dy)
}

pub fn is_edge(cell: Cell) -> Bool {
  claim result == any direction: Direction { neighbor(cell, direction) is none }

  (column, row) = (column_of(cell), row_of(cell))
  column == 0 or column == columns - 1 or row == 0 or row == rows - 1
}

// A place on the map, measured in cells, with y pointing south.
pub type Point = vectors.Vec2<F64>

pub fn point(x: F64, y: F64) -> Point { vectors.vec2(x, y) }

pub fn center_of(cell: Cell) -> Point { point(F64(column_of(cell)) + 0.5, F64(row_of(cell)) + 0.5) }

// The cell that a point is in, or the nearest one if it's off the map.
pub fn cell_near(at: Point) -> Cell {
  at.y.floor().to_int_clamped(0, rows - 1) * columns + at.x.floor().to_int_clamped(0, columns - 1)
}

pub fn Direction.unit(self) -> Point { point(F64(@dx), F64(@dy)).normalize_or_zero() }

pub fn distance_to_segment(at: Point, from: Point, to: Point) -> F64 {
  line = to - from
  share = ((at - from).dot(line) / line.length_squared()).clamp(0.0, 1.0)
  (at - from.mix(to, share)).length()
}

pub proof fn neighbors_are_mutual(cell: Cell, direction: Direction) {
  claim if neighbor(cell, direction) is some(other) {
    other != cell and neighbor(other, direction.opposite()) == some(cell)
  }
}

expect neighbor(59, :east) is none and neighbor(60, :west) is none
expect neighbor(61, :north_west) == some(0)
expect Direction.north.turned(-1) == :north_west
