// Each day's wind, and the sand that it brings in over the map's edge.
import random { Rng }
import ./calendar { day_count, ticks_per_day }
import ./grid { Cell, Direction, cell_at, column_of, columns, is_edge, neighbor, row_of, rows }
import ./grounds

// `tries` is how many times in a tick the wind tries to pick up a slab, and `haze` is how many
// loose slabs it brings in.
pub table Strength | label: Str   | tries: Int | haze: Int | dunes: Int {
  breeze           | "Breeze"     | 2000       | 1         | 2
  stiff            | "Stiff wind" | 2800       | 2         | 3
  gale             | "Gale"       | 4400       | 3         | 5
}

const strengths: List<Strength> = [:breeze, :stiff, :stiff, :gale, :breeze, :stiff, :gale]

// A dune comes over the edge at one place, a few slabs in each tick.
const ticks_per_dune = 60
const dune_slabs_per_tick = 6

// `starts` counts ticks from the day's dawn.
pub data Incoming { at: Cell, starts: Int }

pub data Weather { toward: Direction, strength: Strength, dunes: List<Incoming> }

pub fn Weather.label(self) -> Text { "{@strength.label} from the {@toward.opposite().label}" }

// The first wind is always from the west, and after that it swings round at each dawn.
pub fn forecast(edit rng: Rng) -> List<Weather> {
  claim result.size == day_count and result[0].toward == :east
  claim every day in 1..day_count { result[day].toward != result[day - 1].toward }

  var days = List<Weather>(), toward = Direction.east
  for day in 0..day_count {
    strength = strengths[day]
    dunes = List.filled_by(strength.dunes, _ => incoming_dune(toward, edit rng))
    days.push(Weather { toward, strength, dunes })
    toward = toward.turned((1 + rng.below(3)) * if rng.chance(0.7) { -1 } else { 1 })
  }

  days
}

// The dunes want in, so each is aimed at somewhere near the inn's front.
fn incoming_dune(toward: Direction, edit rng: Rng) -> Incoming {
  target = grid.cell_near(grid.point(12.0 + rng.float() * 42.0, 13.0 + rng.float() * 18.0))
  Incoming { at: upwind_edge(target, toward), starts: rng.below(ticks_per_day * 2 / 3) }
}

fn upwind_edge(cell: Cell, toward: Direction) -> Cell {
  claim is_edge(result) and neighbor(result, toward.opposite()) is none

  var at = cell
  while neighbor(at, toward.opposite()) is some(upwind) { at = upwind }
  at
}

// Where slabs enter in one tick of this day.
pub fn Weather.inflow(self, since_dawn: Int, edit rng: Rng) -> List<Cell> {
  claim every cell in result { is_edge(cell) and neighbor(cell, @toward.opposite()) is none }

  var cells = List<Cell>()
  for _ in 0..@strength.haze { cells.push(upwind_edge(rng.below(grid.cell_count), @toward)) }
  for dune in @dunes {
    if not (0 <= since_dawn - dune.starts < ticks_per_dune) { continue }
    for _ in 0..dune_slabs_per_tick {
      nearby = grid.center_of(dune.at) + @toward.turned(2).unit() * (rng.normal() * 2.0)
      cells.push(upwind_edge(grid.cell_near(nearby), @toward))
    }
  }

  cells
}

// The season opens with crescents that an earlier west wind has left. Each is a column, a row and a
// number of slabs.
const first_dunes = [(3, 23, 260), (9, 7, 420), (30, 4, 260), (51, 11, 420), (52, 38, 150)]

pub fn first_slabs(edit rng: Rng) -> List<Cell> {
  var cells = List<Cell>()
  for (column, row, slabs) in first_dunes {
    crest = grid.point(F64(column) + rng.float() * 2.0, F64(row) + rng.float() * 2.0)
    half_span = F64(slabs).sqrt() / 2.8
    for _ in 0..slabs {
      aside = rng.float() - rng.float()
      horn = grid.point(aside * aside * 1.1, aside) * half_span
      cells.push(grid.cell_near(crest + horn + grid.point(-rng.normal().abs() * 1.6, 0.0)))
    }
  }

  cells
}
