// How the wind moves sand. This is Werner's model of dunes: a slab is picked up at random, hops
// downwind, and is likelier to stop on sand than on bare ground. Dunes form and march by
// themselves.
import random { Rng }
import ./airflow { Airflow, top_speed }
import ./grid { Cell, Direction, cell_count, neighbor }
import ./sand { Sand }

// These are the chances that a slab stops after a hop, in the open wind.
const stops_on_sand = 0.55
const stops_on_ground = 0.15

// A crest shelters two cells for each slab that it stands above them, up to this many.
const longest_shadow = 8

// Gives the wind a number of tries at picking up a slab.
pub fn blow(edit sand: Sand, air: Airflow, tries: Int, edit rng: Rng) {
  claim sand.walls == old sand.walls and sand.blown_in == old sand.blown_in
  claim sand.at_start == old sand.at_start and sand.blown_out >= old sand.blown_out

  for _ in 0..tries {
    cell: Cell = rng.below(cell_count)
    if sand.depths[cell] == 0 { continue }
    force = force_at(sand, air, cell)
    if rng.chance(force / (top_speed * top_speed)) and not is_in_shadow(sand, air, cell) {
      carry(edit sand, air, cell, edit rng)
    }
  }
}

// Carries one slab downwind, until it stops, is cornered or leaves the map.
fn carry(edit sand: Sand, air: Airflow, from: Cell, edit rng: Rng) {
  proved require sand.depths[from] > 0

  side = if rng.chance(0.5) { 1 } else { -1 }
  var at = from
  while heading(sand, at, air.toward, side, edit rng) is some(direction) {
    next = neighbor(at, direction) else {
      sand.shift(from, at)
      sand.blow_out(at)
      return
    }

    at = next
    if rng.chance(chance_of_stopping(sand, air, at)) { break }
  }

  sand.shift(from, at)
}

// A slab wanders a little to its own side, and skids that way along a wall that it meets. This is
// none if it's cornered.
fn heading(sand: Sand, at: Cell, toward: Direction, side: Int, edit rng: Rng) -> Direction? {
  claim if result is some(direction) and neighbor(at, direction) is some(next) {
    not sand.walls[next]
  }

  first = if rng.chance(0.1) { side } else { 0 }
  for turn in [first, side, side * 2] {
    direction = toward.turned(turn)
    is_blocked = neighbor(at, direction) is some(next) and sand.walls[next]
    if not is_blocked { return direction }
  }

  none
}

fn chance_of_stopping(sand: Sand, air: Airflow, cell: Cell) -> F64 {
  if is_in_shadow(sand, air, cell) { return 1.0 }
  chance = if sand.depths[cell] > 0 { stops_on_sand } else { stops_on_ground }
  min(chance / force_at(sand, air, cell), 1.0)
}

// The wind's force on sand goes with the square of its speed.
fn force_at(sand: Sand, air: Airflow, cell: Cell) -> F64 {
  speed = air.speed_over(cell, sand.depths[cell])
  speed * speed
}

// The air is still behind a steep drop, which is what gives a dune its slip face. A strong
// wind shortens that shadow, and so it can cut through a dune.
fn is_in_shadow(sand: Sand, air: Airflow, cell: Cell) -> Bool {
  back = air.toward.opposite()
  drop_per_cell = max(force_at(sand, air, cell), 1.0) / 2.0
  var upwind = cell
  for distance in 1..=longest_shadow {
    upwind = neighbor(upwind, back) else return false
    if F64(sand.depths[upwind] - sand.depths[cell]) >= F64(distance) * drop_per_cell { return true }
  }

  false
}
