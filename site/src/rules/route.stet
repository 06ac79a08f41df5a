// Finds the easiest way across the map. The claims on `easiest_route` compare its answer with every
// other way that someone could walk.
import ./grid { Cell, Direction, cell_count, neighbor }

// How hard a cell is to walk through.
pub type Going = Int where 1 <= it <= 100

// A cell that has no going is impassable.
pub data Terrain { going: List<Going?> } where going.size == cell_count

pub data Step { to: Cell, effort: Int }

// Only the map's edge, an impassable cell or the corner of one stops a step, and each always does.
spec fn Terrain.is_blocked(self, from: Cell, direction: Direction) -> Bool {
  to = neighbor(from, direction) else return true
  corners = [from + direction.dx, to - direction.dx]
  @going[to] is none or (direction.is_diagonal() and any cell in corners { @going[cell] is none })
}

// Where one step leads and what it takes, or none if it can't be taken.
pub fn Terrain.step(self, from: Cell, direction: Direction) -> Step? {
  claim if result is some(step) {
    neighbor(from, direction) == some(step.to) and @going[step.to] is not none and step.effort > 0
  }

  claim (result is none) == @is_blocked(from, direction)
  claim if result is some(step) and @going[step.to] is some(going) {
    step.effort == going * if direction is :north | :east | :south | :west { 10 } else { 14 }
  }

  to = try neighbor(from, direction)
  going = try @going[to]

  // Nobody squeezes diagonally past a corner, or between two posts of a slanting fence.
  if direction.is_diagonal() {
    _ = try @going[try neighbor(from, direction.turned(-1))]
    _ = try @going[try neighbor(from, direction.turned(1))]
  }

  Step { to, effort: going * direction.stride }
}

pub spec data Walk { end: Cell, effort: Int }

// Where a route ends and what it takes in all, or none if one of its steps can't be taken.
pub spec fn walk(terrain: Terrain, start: Cell, route: [Direction]) -> Walk? {
  last = route.last() else return Walk { end: start, effort: 0 }
  before = try walk(terrain, start, route[..route.size - 1])
  step = try terrain.step(before.end, last)
  Walk { end: step.to, effort: before.effort + step.effort }
}

// Unlike a list that code holds, this has no longest length, so a step can always be added to it.
pub spec data Route { steps: List<Direction> }

pub spec fn is_cut_off(terrain: Terrain, start: Cell, goals: [Cell]) -> Bool {
  every route: Route {
    if walk(terrain, start, route.steps) is some(other) { not goals.has(other.end) }
  }
}

pub spec fn is_easiest(terrain: Terrain, start: Cell, goals: [Cell], route: [Direction]) -> Bool {
  own = walk(terrain, start, route) else return false
  goals.has(own.end) and every other_route: List<Direction> {
    if walk(terrain, start, other_route) is some(other) and goals.has(other.end) {
      own.effort <= other.effort
    }
  }
}

// The easiest route to any one of the goals.
pub fn easiest_route(terrain: Terrain, start: Cell, goals: [Cell]) -> List<Direction>? {
  claim match result {
    some(route) => is_easiest(terrain, start, goals, route)
    none => is_cut_off(terrain, start, goals)
  }

  claim if result is not none { not is_cut_off(terrain, start, goals) }

  // Most guests who wait are waiting for a buried step, and it takes no search to see that.
  if goals.all(goal => goal != start and terrain.going[goal] is none) { return none }

  marks = survey(terrain, start)
  prove every route: List<Direction> { is_no_easier(terrain, start, marks, route) } by {
    no_route_beats_the_marks(terrain, start, marks, route)
  }

  prove every route: Route { is_no_easier(terrain, start, marks, route.steps) }

  retrace(terrain, start, marks, try easiest_goal(marks, goals))
}

// The least effort found so far to reach a cell, and the last step of that route.
data Mark { effort: Int, from: Cell, direction: Direction }

// Each mark but the start's is one step on from another.
spec fn leads_back(terrain: Terrain, start: Cell, marks: [Mark?]) -> Bool {
  marks.size == cell_count
    and marks[start] is some(first)
    and first.effort == 0
    and every cell: Cell {
      if cell != start and marks[cell] is some(mark) {
        marks[mark.from] is some(before)
          and terrain.step(mark.from, mark.direction) is some(step)
          and step.to == cell
          and before.effort >= 0
          and before.effort + step.effort <= mark.effort
      }
    }
}

// This step is no shortcut to the cell that it leads to.
spec fn is_settled(terrain: Terrain, marks: [Mark?], cell: Cell, direction: Direction) -> Bool {
  if marks[cell] is some(here) and terrain.step(cell, direction) is some(step) {
    marks[step.to] is some(there) and there.effort <= here.effort + step.effort
  } else {
    true
  }
}

// Marks every cell that can be reached. A cell is stale from when its mark improves until its
// neighbors have been told. Scanning in both directions in turn settles the map in a few passes.
fn survey(terrain: Terrain, start: Cell) -> List<Mark?> {
  claim leads_back(terrain, start, result)
  claim every cell: Cell {
    every way: Direction { is_settled(terrain, result, cell, way) }
  }

  var marks = List<Mark?>.filled(cell_count, none)
  var stale = List.filled(cell_count, false)
  marks[start] = Mark { effort: 0, from: start, direction: :north }
  stale[start] = true
  var is_backward = false
  while stale.has(true) {
    // Only a stale cell can hide a shortcut, so the marks are final once there are none.
    invariant is_under_way(terrain, start, marks, stale)

    for index in 0..cell_count {
      cell: Cell = if is_backward { cell_count - 1 - index } else { index }
      if stale[cell] { spread(terrain, start, edit marks, edit stale, cell) }
    }

    is_backward = not is_backward
  }

  marks
}

spec fn is_under_way(terrain: Terrain, start: Cell, marks: [Mark?], stale: [Bool]) -> Bool {
  leads_back(terrain, start, marks) and stale.size == cell_count and every cell: Cell {
    every way: Direction { stale[cell] or is_settled(terrain, marks, cell, way) }
  }
}

fn spread(
  terrain: Terrain,
  start: Cell,
  edit marks: List<Mark?>,
  edit stale: List<Bool>,
  from: Cell,
) {
  proved require is_under_way(terrain, start, marks, stale)
  claim is_under_way(terrain, start, marks, stale)

  so_far = marks[from]?.effort else return
  for index, direction in Direction.all {
    invariant is_under_way(terrain, start, marks, stale)
    invariant marks[from] == old marks[from]
    invariant every way: Direction {
      if Int(way) < index { is_settled(terrain, marks, from, way) }
    }

    step = terrain.step(from, direction) else continue
    effort = so_far + step.effort
    if marks[step.to] is some(known) and known.effort <= effort { continue }
    marks[step.to] = Mark { effort, from, direction }
    stale[step.to] = true
  }

  stale[from] = false
}

fn easiest_goal(marks: [Mark?], goals: [Cell]) -> Cell? {
  proved require marks.size == cell_count
  claim if result is some(best) { goals.has(best) and marks[best] is not none }
  claim every goal in goals {
    if marks[goal] is some(other) {
      result is some(best) and marks[best] is some(mark) and mark.effort <= other.effort
    }
  }

  goals.filter(goal => marks[goal] is not none).min_by(goal => marks[goal]?.effort else 0)
}

fn retrace(terrain: Terrain, start: Cell, marks: [Mark?], cell: Cell) -> List<Direction> {
  proved require leads_back(terrain, start, marks) and marks[cell] is not none
  claim walk(terrain, start, result) is some(found)
    and found.end == cell
    and marks[cell] is some(mark)
    and found.effort <= mark.effort

  if cell == start { return [] }
  mark = marks[cell] else panic("every mark leads back to the start")
  var route = retrace(terrain, start, marks, mark.from)
  route.push(mark.direction)
  route
}

spec fn is_no_easier(terrain: Terrain, start: Cell, marks: [Mark?], route: [Direction]) -> Bool {
  found = walk(terrain, start, route) else return true
  marks[found.end] is some(mark) and mark.effort <= found.effort
}

proof fn no_route_beats_the_marks(
  terrain: Terrain,
  start: Cell,
  marks: [Mark?],
  route: [Direction],
) {
  require leads_back(terrain, start, marks)
  require every cell: Cell {
    every way: Direction { is_settled(terrain, marks, cell, way) }
  }

  claim is_no_easier(terrain, start, marks, route)

  if route.size > 0 {
    no_route_beats_the_marks(terrain, start, marks, route[..route.size - 1])
  }
}

pub proof fn no_step_finds_a_way(terrain: Terrain, start: Cell, way: Direction, goals: [Cell]) {
  require is_cut_off(terrain, start, goals)

  claim if terrain.step(start, way) is some(step) { is_cut_off(terrain, step.to, goals) }

  if terrain.step(start, way) is some(step) {
    prove every route: Route {
      if walk(terrain, step.to, route.steps) is some(found) { not goals.has(found.end) }
    } by {
      a_step_can_go_first(terrain, start, way, route.steps)
    }
  }
}

proof fn a_step_can_go_first(terrain: Terrain, start: Cell, way: Direction, route: [Direction]) {
  claim if terrain.step(start, way) is some(step) {
    walk(terrain, start, [way] + route)?.end == walk(terrain, step.to, route)?.end
  }

  if route.size > 0 {
    a_step_can_go_first(terrain, start, way, route[..route.size - 1])
  }
}
