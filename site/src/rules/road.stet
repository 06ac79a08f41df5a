// The ways along the road, from its west end to its east.
import ./grid { Cell, Direction, cell_count, column_of, columns, neighbor, row_of }
import ./grounds

// A trail starts at the west end, keeps to the road's own paving, avoids the fences' posts, and
// goes north, south, east or west.
spec fn is_trail(cells: [Cell], posts: [Cell]) -> Bool {
  cells.size > 0
    and column_of(cells[0]) == 0
    and (every cell in cells { is_open(cell, posts) })
    and every index in 1..cells.size { share_a_side(cells[index - 1], cells[index]) }
}

spec fn is_open(cell: Cell, posts: [Cell]) -> Bool {
  grounds.road_cells.has(cell) and not posts.has(cell)
}

spec fn share_a_side(one: Cell, other: Cell) -> Bool {
  (column_of(one) - column_of(other)).abs() + (row_of(one) - row_of(other)).abs() == 1
}

// A way is a trail that gets to the east end.
pub spec fn is_way(cells: [Cell], posts: [Cell]) -> Bool {
  is_trail(cells, posts) and column_of(cells[cells.size - 1]) == 59
}

pub spec fn is_fenced(posts: [Cell]) -> Bool {
  every way: List<Cell> { not is_way(way, posts) }
}

// Every way crosses sand that's at least this deep.
pub spec fn is_unavoidable(depth: Int, depths: [Int], posts: [Cell]) -> Bool {
  every way: List<Cell> {
    if is_way(way, posts) {
      any cell in way { depths[cell] >= depth }
    }
  }
}

// The way whose deepest sand is shallowest, or none if the posts leave no way. It spreads from the
// west end, always through the shallowest cell at the edge of what it has reached.
pub fn shallowest_way(depths: [Int], posts: [Cell]) -> List<Cell>? {
  require depths.size == cell_count
  claim match result {
    some(way) => is_way(way, posts)
      and every cell in way { is_unavoidable(depths[cell], depths, posts) }
    none => is_fenced(posts)
  }

  var edge = grounds.road_cells.filter(cell => column_of(cell) == 0 and not posts.has(cell))
  var trails = List<List<Cell>?>.filled_by(cell_count, cell => {
    if edge.has(cell) { some([cell]) } else { none }
  })

  loop {
    invariant are_shallowest(trails, depths, posts) and is_surrounded(trails, edge, posts)

    prove every way: List<Cell> {
      if is_way(way, posts) {
        any cell in way { edge.has(cell) }
      }
    } by {
      no_trail_skips_the_edge(trails, edge, posts, way)
    }

    at = try edge.min_by(cell => depths[cell])
    prove is_unavoidable(depths[at], depths, posts)
    if column_of(at) == columns - 1 { return trails[at] }
    spread(edit trails, edit edge, at, depths, posts)
  }
}

// Each cell that has been reached has a trail to it, with no deeper sand on the way than there has
// to be.
spec fn are_shallowest(trails: [List<Cell>?], depths: [Int], posts: [Cell]) -> Bool {
  trails.size == cell_count and depths.size == cell_count and every cell: Cell {
    if trails[cell] is some(trail) {
      is_trail(trail, posts) and trail[trail.size - 1] == cell and every earlier in trail {
        earlier == cell or is_unavoidable(depths[earlier], depths, posts)
      }
    }
  }
}

// The west end has been reached, and only a cell of the edge leads further or is at the east end.
spec fn is_surrounded(trails: [List<Cell>?], edge: [Cell], posts: [Cell]) -> Bool {
  trails.size == cell_count and every cell: Cell {
    if trails[cell] is none {
      not edge.has(cell) and not (is_open(cell, posts) and column_of(cell) == 0)
    } else {
      edge.has(cell)
        or (column_of(cell) != 59 and every next: Cell {
          if share_a_side(cell, next) and is_open(next, posts) { trails[next] is not none }
        })
    }
  }
}

fn spread(
  edit trails: List<List<Cell>?>,
  edit edge: List<Cell>,
  from: Cell,
  depths: [Int],
  posts: [Cell],
) {
  proved require are_shallowest(trails, depths, posts) and is_surrounded(trails, edge, posts)
  proved require edge.has(from)
    and column_of(from) != 59
    and is_unavoidable(depths[from], depths, posts)
  claim are_shallowest(trails, depths, posts) and is_surrounded(trails, edge, posts)

  trail = copy trails[from] else panic("the edge has been reached")
  sides = beside(from)
  for index, next in sides {
    invariant are_shallowest(trails, depths, posts) and is_surrounded(trails, edge, posts)
    invariant every done in sides[..index] {
      if is_open(done, posts) { trails[done] is not none }
    }

    if trails[next] is none and grounds.road_cells.has(next) and not posts.has(next) {
      trails[next] = trail + [next]
      edge.push(next)
    }
  }

  edge.retain(cell => cell != from)
}

fn beside(cell: Cell) -> List<Cell> {
  claim every other: Cell { result.has(other) == share_a_side(cell, other) }

  [Direction.north, :east, :south, :west].filter_map(side => neighbor(cell, side))
}

proof fn no_trail_skips_the_edge(
  trails: [List<Cell>?],
  edge: [Cell],
  posts: [Cell],
  cells: [Cell],
) {
  require is_surrounded(trails, edge, posts)
  claim if is_trail(cells, posts) {
    trails[cells[cells.size - 1]] is not none or any cell in cells { edge.has(cell) }
  }

  if cells.size > 1 {
    no_trail_skips_the_edge(trails, edge, posts, cells[..cells.size - 1])
  }
}
