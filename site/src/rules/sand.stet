// The sand on the map, in whole slabs. Only this file can change it, and it has three ways to:
// a slab blows in at an edge, shifts from one cell to another, or blows out at an edge.
import ./grid { Cell, Direction, cell_count, is_edge, neighbor }

pub type Sand {
  pub readonly depths: List<Int>,
  pub readonly walls: List<Bool>,
  pub readonly at_start: Int = 0,
  pub readonly blown_in: Int = 0,
  pub readonly blown_out: Int = 0,
}
  claim is_at_rest(@depths, @walls)
  // Every slab is accounted for.
  claim @depths.sum() == @at_start + @blown_in - @blown_out

// The most that a cell can stand above its neighbor. Corners are further apart, so they get more,
// which makes a heap round.
fn steepest(direction: Direction) -> Int {
  if direction.is_diagonal() { 3 } else { 2 }
}

// No depth is negative, no sand is inside a wall, and no slope is too steep. The limits are written
// out again here, so that a slip in `steepest` can't loosen the rule too.
spec fn is_at_rest(depths: [Int], walls: [Bool]) -> Bool {
  depths.size == cell_count
    and walls.size == cell_count
    and (every cell: Cell { depths[cell] >= 0 and (not walls[cell] or depths[cell] == 0) })
    and (every cell: Cell {
      every direction: Direction {
        if neighbor(cell, direction) is some(other) and not walls[cell] and not walls[other] {
          (depths[cell] - depths[other]).abs()
            <= if direction is :north | :east | :south | :west { 2 } else { 3 }
        }
      }
    })
}

// Pours a slab on each of the given cells, in order, apart from any that are walls.
pub fn Sand.new(take walls: List<Bool>, slabs: [Cell] = []) -> Sand {
  require walls.size == cell_count
  claim result.walls == walls and result.blown_in == 0 and result.blown_out == 0

  var depths = List.filled(cell_count, 0)
  for cell in slabs {
    if not walls[cell] { drop_slab(edit depths, walls, cell) }
  }

  Sand { at_start: depths.sum(), depths, walls }
}

pub fn Sand.total(self) -> Int { @depths.sum() }

pub fn Sand.blow_in(edit self, cell: Cell) {
  proved require is_edge(cell) and not @walls[cell]
  claim @depths.sum() == (old @depths).sum() + 1 and @walls == old @walls

  drop_slab(edit @depths, @walls, cell)
  @blown_in += 1
}

pub fn Sand.blow_out(edit self, cell: Cell) {
  proved require is_edge(cell) and @depths[cell] > 0
  claim @depths.sum() == (old @depths).sum() - 1 and @walls == old @walls

  lift_slab(edit @depths, @walls, cell)
  @blown_out += 1
}

pub fn Sand.shift(edit self, from: Cell, to: Cell) {
  proved require @depths[from] > 0 and not @walls[to]
  claim identical(self, Sand { ..old self, depths: @depths })
  claim @depths[to] > 0

  lift_slab(edit @depths, @walls, from)
  drop_slab(edit @depths, @walls, to)
}

// A slab that would make a slope too steep slides down it, until it finds a place to rest.
fn drop_slab(edit depths: List<Int>, walls: [Bool], cell: Cell) -> ignorable Cell {
  proved require is_at_rest(depths, walls) and not walls[cell]
  claim is_at_rest(depths, walls)
  claim depths == (old depths).with_item_at(result, (old depths)[result] + 1)
  claim result == cell or (old depths)[result] < (old depths)[cell]
  claim terminates

  var at = cell
  while steep_neighbor(depths, walls, at, :below) is some(lower) {
    invariant not walls[at] and (at == cell or depths[at] < depths[cell])
    decreases depths[at]

    at = lower
  }

  depths[at] += 1
  at
}

// If taking a slab would undercut a slope, the sand above slides down into the gap. So the slab
// that's missing in the end is the one from the top of that slide.
fn lift_slab(edit depths: List<Int>, walls: [Bool], cell: Cell) -> ignorable Cell {
  proved require is_at_rest(depths, walls) and depths[cell] > 0
  claim is_at_rest(depths, walls)
  claim depths == (old depths).with_item_at(result, (old depths)[result] - 1)
  claim result == cell or (old depths)[result] > (old depths)[cell]

  var at = cell
  while steep_neighbor(depths, walls, at, :above) is some(higher) {
    invariant at == cell or depths[at] > depths[cell]

    at = higher
  }

  depths[at] -= 1
  at
}

type Side = above | below

// Whether the slope to a neighbor on that side is already as steep as it can be.
fn is_steep(depths: [Int], walls: [Bool], cell: Cell, direction: Direction, side: Side) -> Bool {
  other = neighbor(cell, direction) else return false
  rise = match side {
    :above => depths[other] - depths[cell]
    :below => depths[cell] - depths[other]
  }

  rise >= steepest(direction) and not walls[other]
}

fn steep_neighbor(depths: [Int], walls: [Bool], cell: Cell, side: Side) -> Cell? {
  proved require depths.size == cell_count and walls.size == cell_count
  claim match result {
    some(other) => any direction: Direction {
      neighbor(cell, direction) == some(other) and is_steep(depths, walls, cell, direction, side)
    }
    none => every direction: Direction { not is_steep(depths, walls, cell, direction, side) }
  }

  // Starting somewhere else each time keeps heaps from leaning one way.
  first = (cell + depths[cell]).floor_mod(8)
  for turn in 0..8 {
    invariant every direction: Direction {
      if (Int(direction) - first).floor_mod(8) < turn {
        not is_steep(depths, walls, cell, direction, side)
      }
    }

    direction = Direction.all[(first + turn) % 8]
    if is_steep(depths, walls, cell, direction, side) { return neighbor(cell, direction) }
  }

  none
}
