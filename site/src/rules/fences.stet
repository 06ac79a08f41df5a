// The player's fences, and where they may stand.
import ./grid { Cell, Direction, Point, cell_at, center_of, column_of, row_of }
import ./grounds

pub const fence_count = 4

// A fence shelters sand up to this depth. Above that, the sand is back in the wind.
pub const fence_height = 7

pub type FenceId = Int where 0 <= it < fence_count

pub data Fence { middle: Cell, along: Direction }

// A fence has this many posts on each side of its middle one.
const half_length = 4

// Diagonal posts are further apart, so a slanting fence needs fewer.
fn Fence.reach(self) -> Int {
  if @along.is_diagonal() { half_length - 1 } else { half_length }
}

// A fence is a line of nine posts, or seven on a slant.
pub spec fn Fence.stands_in(self, cell: Cell) -> Bool {
  @runs_through(column_of(cell) - column_of(@middle), row_of(cell) - row_of(@middle))
}

// x and y are counted from its middle.
spec fn Fence.runs_through(self, x: Int, y: Int) -> Bool {
  match @along {
    :east | :west => y == 0 and x.abs() <= 4
    :north | :south => x == 0 and y.abs() <= 4
    :south_east | :north_west => x == y and x.abs() <= 3
    :south_west | :north_east => x == -y and x.abs() <= 3
  }
}

// The cells that it stands in, apart from any that would be off the map.
pub fn Fence.posts(self) -> List<Cell> {
  claim every cell: Cell { result.has(cell) == @stands_in(cell) }

  var posts = List<Cell>()
  for offset in -@reach()..=@reach() {
    post = cell_at(column_of(@middle) + @along.dx * offset, row_of(@middle) + @along.dy * offset)
    if post is some(cell) { posts.push(cell) }
  }

  posts
}

pub fn Fence.ends(self) -> (Point, Point) {
  half = grid.point(F64(@along.dx), F64(@along.dy)) * (F64(@reach()) + 0.5)
  (center_of(@middle) - half, center_of(@middle) + half)
}

pub fn Fence.turned(self) -> Fence { Fence { ..self, along: @along.turned(1) } }

// All of it is on the map, and none of it is on a building or a doorstep.
spec fn Fence.may_stand(self) -> Bool {
  (every x in -4..=4 {
    every y in -4..=4 {
      if @runs_through(x, y) {
        0 <= column_of(@middle) + x < grid.columns and 0 <= row_of(@middle) + y < grid.rows
      }
    }
  })
    and every cell: Cell {
      if @stands_in(cell) { not grounds.is_wall(cell) and not grounds.is_step(cell) }
    }
}

// They have no post in the same cell, and they don't make an X between four posts.
spec fn are_apart(one: Fence, other: Fence) -> Bool {
  every cell: Cell {
    not (one.stands_in(cell) and other.stands_in(cell))
      and not cross_at(one, other, cell)
      and not cross_at(other, one, cell)
  }
}

// One runs down across the cell's south-east corner, and the other runs up across it.
spec fn cross_at(down: Fence, up: Fence, cell: Cell) -> Bool {
  column_of(cell) < grid.columns - 1
    and row_of(cell) < grid.rows - 1
    and down.stands_in(cell)
    and down.stands_in(cell + grid.columns + 1)
    and up.stands_in(cell + grid.columns)
    and up.stands_in(cell + 1)
}

fn Fence.is_on_free_ground(self) -> Bool {
  claim result == @may_stand()

  @posts().size == 2 * @reach() + 1
    and @posts().all(post => not grounds.is_wall(post) and not grounds.is_step(post))
}

fn Fence.touches(self, other: Fence) -> Bool {
  claim result == not are_apart(self, other)

  @posts().any(post => other.posts().has(post)) or @crosses(other) or other.crosses(self)
}

// Two slanting fences can pass through each other with no post in the same cell.
fn Fence.crosses(self, other: Fence) -> Bool {
  claim result == any cell: Cell { cross_at(self, other, cell) }

  (own, others) = (@posts(), other.posts())
  own.any(post => {
    opposite = grid.neighbor(post, :south_east) else return false
    own.has(opposite) and others.has(opposite - 1) and others.has(post + 1)
  })
}

pub type Fences { pub readonly all: List<Fence> }
  claim @all.size == fence_count
  claim every fence in @all { fence.may_stand() }
  claim every id, fence in @all {
    every other_id, other in @all { other_id == id or are_apart(fence, other) }
  }

// The first stands across the first day's wind, as an example. The rest wait south of the road.
pub fn Fences.new() -> Fences {
  example = Fence { middle: 24 * grid.columns + 11, along: :south }
  spares = [19, 30, 41].map(column => Fence { middle: 36 * grid.columns + column, along: :east })
  Fences { all: [example, spares[0], spares[1], spares[2]] }
}

pub fn Fences.posts(self) -> List<Cell> {
  claim every cell: Cell {
    result.has(cell) == any fence in @all { fence.stands_in(cell) }
  }

  @all.flat_map(fence => fence.posts())
}

pub fn Fences.has_room(self, id: FenceId, moved: Fence) -> Bool {
  claim result
    == (moved.may_stand()
      and every other_id, other in @all { other_id == id or are_apart(moved, other) })

  for other_id, other in @all {
    if other_id != id and moved.touches(other) { return false }
  }

  moved.is_on_free_ground()
}

// Returns false, and moves nothing, if there's no room for the fence there.
pub fn Fences.move(edit self, id: FenceId, to: Fence) -> Bool {
  claim result == old @has_room(id, to)
  claim @all == if result { (old @all).with_item_at(id, to) } else { old @all }

  if not @has_room(id, to) { return false }
  @all[id] = to
  true
}

// The next angle at which there's room for a fence, if there's another.
pub fn Fences.turned(self, id: FenceId) -> Fence? {
  once = @all[id].turned()
  [once, once.turned(), once.turned().turned()].first_where(turned => @has_room(id, turned))
}

// The next place in that direction where there's room for a fence, so it hops over what's in the
// way.
pub fn Fences.nudged(self, id: FenceId, direction: Direction) -> Fence? {
  var fence = copy @all[id]
  loop {
    fence.middle = try grid.neighbor(fence.middle, direction)
    if @has_room(id, fence) { return fence }
  }
}

// The fence that passes nearest to a point, if any is within `reach`.
pub fn Fences.near(self, at: Point, reach: F64) -> FenceId? {
  var nearest: FenceId? = none
  var least = reach
  for id, fence in @all {
    (from, to) = fence.ends()
    distance = grid.distance_to_segment(at, from, to)
    if distance <= least { (nearest, least) = (id, distance) }
  }

  nearest
}
