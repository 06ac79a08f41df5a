// Sweeping by hand, which moves a little sand a little way.
import ./grid { Cell, Direction, neighbor }
import ./sand { Sand }

// The innkeeper can sweep this many slabs at a go, and gets one back every few ticks.
pub const full_strength = 30
const ticks_to_recover_a_slab = 6

// Swept sand lands this many cells away.
const throw = 4

pub type Broom { pub readonly strength: Int = full_strength, pub readonly swept: Int = 0 }
  claim 0 <= @strength <= full_strength

pub fn Broom.new() -> Broom { Broom {} }

pub fn Broom.rest(edit self, tick: Int) {
  if tick % ticks_to_recover_a_slab == 0 { @strength = min(@strength + 1, full_strength) }
}

// Sweeps one slab from a cell or from beside it, and returns where it was thrown.
pub fn Broom.sweep(edit self, edit sand: Sand, at: Cell, toward: Direction) -> Cell? {
  // Sweeping never gets rid of sand, and every slab has to be paid for.
  claim sand.depths.sum() == (old sand.depths).sum() and sand.walls == old sand.walls
  claim if result is none {
    identical(sand, old sand) and identical(self, old self)
  } else {
    @strength == old @strength - 1 and @swept == old @swept + 1
  }

  if @strength == 0 { return none }
  from = try sand_within_reach(sand, at)
  to = try landing(sand, from, toward)
  sand.shift(from, to)
  @strength -= 1
  @swept += 1
  to
}

fn sand_within_reach(sand: Sand, at: Cell) -> Cell? {
  claim if result is some(cell) { sand.depths[cell] > 0 }

  if sand.depths[at] > 0 { return at }
  beside = Direction.all.filter_map(direction => neighbor(at, direction))
  deepest = try beside.max_by(cell => sand.depths[cell])
  if sand.depths[deepest] > 0 { deepest } else { none }
}

// If a wall or the map's edge is in the way, the stroke turns aside by as little as it can.
fn landing(sand: Sand, from: Cell, toward: Direction) -> Cell? {
  claim if result is some(cell) { not sand.walls[cell] }

  for turn in [0, 1, -1, 2, -2, 3, -3, 4] {
    if clear_throw(sand, from, toward.turned(turn)) is some(cell) { return cell }
  }

  none
}

fn clear_throw(sand: Sand, from: Cell, direction: Direction) -> Cell? {
  claim if result is some(cell) { not sand.walls[cell] }

  var at = from
  for _ in 0..throw {
    at = try neighbor(at, direction)
    if sand.walls[at] { return none }
  }

  at
}
