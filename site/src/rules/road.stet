// The ways along the road, from its west end to its east.
import ./grid { Cell, column_of, row_of }
import ./grounds

// A trail starts at the west end, keeps to the road's own paving, avoids the fences' posts, and
// goes north, south, east or west.
spec fn is_trail(cells: [Cell], posts: [Cell]) -> Bool {
  cells.size > 0
    and column_of(cells[0]) == 0
    and (every cell in cells { grounds.road_cells.has(cell) and not posts.has(cell) })
    and every index in 1..cells.size { share_a_side(cells[index - 1], cells[index]) }
}

spec fn share_a_side(one: Cell, other: Cell) -> Bool {
  (column_of(one) - column_of(other)).abs() + (row_of(one) - row_of(other)).abs() == 1
}

// A way is a trail that gets to the east end.
pub spec fn is_way(cells: [Cell], posts: [Cell]) -> Bool {
  is_trail(cells, posts) and column_of(cells[cells.size - 1]) == 59
}

pub spec fn is_fenced(posts: [Cell]) -> Bool {
  every way: List<Cell> { not is_way(way, posts) }
}

// Every way crosses sand that's at least this deep.
pub spec fn is_unavoidable(depth: Int, depths: [Int], posts: [Cell]) -> Bool {
  every way: List<Cell> {
    if is_way(way, posts) {
      any cell in way { depths[cell] >= depth }
    }
  }
}
