// How fast the wind is in each cell, once the fences and the buildings have had their say.
import ./fences { Fence, fence_height }
import ./grid { Cell, Direction, Point, cell_count, center_of, neighbor, point }
import ./grounds

// Speeds are compared with the open desert's, which is 1.
pub const top_speed = 2.2
const sheltered_speed = 0.15
const end_speed = 1.9

// These are in cells. A fence's shelter lies behind it, with a fast lane down each side.
const shelter_length = 9.0
const lane_length = 12.0
const lane_width = 3.0

pub type Airflow { pub readonly toward: Direction, pub readonly speeds: List<F64> }

pub fn Airflow.new(toward: Direction, fences: [Fence]) -> Airflow {
  claim result.toward == toward

  var speeds = List.filled_by(cell_count, cell => behind_walls(cell, toward))
  for fence in fences {
    wake = Wake.new(fence, toward.unit())
    for cell in 0..cell_count { speeds[cell] *= wake.speed_at(center_of(cell)) }
  }

  Airflow { toward, speeds: speeds.map(speed => min(speed, top_speed)) }
}

// A drift that has grown as tall as a fence gets no more shelter, so no fence holds sand for ever.
pub fn Airflow.speed_over(self, cell: Cell, depth: Int) -> F64 {
  if depth >= fence_height { max(@speeds[cell], 1.0) } else { @speeds[cell] }
}

fn behind_walls(cell: Cell, toward: Direction) -> F64 {
  var upwind = cell
  for speed in [0.5, 0.65, 0.8] {
    upwind = neighbor(upwind, toward.opposite()) else return 1.0
    if grounds.walls[upwind] { return speed }
  }

  1.0
}

// A fence as the wind sees it. `slant` is how far downwind the fence runs for each cell across.
type Wake { middle: Point, along: Point, across: Point, half_width: F64, slant: F64 }

fn Wake.new(fence: Fence, wind: Point) -> Wake {
  (from, to) = fence.ends()
  half = (to - from) / 2.0
  across = point(-wind.y, wind.x)
  half_width = half.dot(across).abs()
  slant = if half_width < 1.0 { 0.0 } else { half.dot(wind) / half.dot(across) }
  Wake { middle: from + half, along: wind, across, half_width, slant }
}

fn Wake.speed_at(self, at: Point) -> F64 {
  // A fence that's edge on to the wind does nothing.
  if @half_width < 1.0 { return 1.0 }

  aside = (at - @middle).dot(@across)
  behind = (at - @middle).dot(@along) - aside.clamp(-@half_width, @half_width) * @slant
  beyond_end = aside.abs() - @half_width
  if beyond_end > lane_width { return 1.0 }

  if beyond_end <= 0.1 {
    // The wind takes a little way to slow, so a drift builds behind the fence and not in front.
    fading(sheltered_speed, (behind - 0.5) / 2.0, behind / shelter_length)
  } else {
    fading(end_speed, (behind + 2.0) / 2.0, behind / lane_length)
  }
}

// An effect builds up as `onset` goes from 0 to 1, and fades over the second half of its length.
fn fading(speed: F64, onset: F64, share_of_length: F64) -> F64 {
  strength = min(onset, 2.0 - share_of_length * 2.0).clamp(0.0, 1.0)
  speed * strength + (1.0 - strength)
}
