// The broom, and the sand that flies from it.
import math { pi }
import ../rules/grid { Cell, Direction, Point, center_of, columns, point, rows }
import ./pen { Pen, disc, line, polygon }

const grain_count = 18

pub data Pose {
  at: Point,
  // Which way the broom points, if it's the keys that hold it.
  aim: Direction? = none,
  // Where the sand that's being swept comes down.
  landed: Cell?,
}

// The broom only swings while it has something to throw.
pub fn Pose.draw(self, pen: Pen, seconds: F64) {
  if @landed is some(cell) { draw_grains(pen, @at, center_of(cell), seconds) }

  head = @at + point(if @landed is none { 0.0 } else { (seconds * 20.0).sin() * 0.5 }, 0.3)
  neck = @at + point(0.35, -0.9)
  line(pen, "#5e3f2c", 0.2, [neck, @at + point(1.4, -3.4)])
  polygon(pen, "#f6e09a", [
    neck - point(0.25, 0.1),
    neck + point(0.25, 0.1),
    head + point(0.65, 0.1),
    head - point(0.75, 0.1),
  ])
  for straw in -2..=2 {
    line(pen, "#a5772f", 0.06, [neck, head + point(0.3, 0.04) * F64(straw)])
  }

  line(pen, "#c23b32", 0.2, [neck - point(0.22, 0.08), neck + point(0.22, 0.08)])
}

// Marks the broom's cell and the way that it points, in light on dark so that any ground shows it.
pub fn Pose.draw_aim(self, pen: Pen) {
  toward = @aim else return
  corners = [(-0.6, -0.6), (0.6, -0.6), (0.6, 0.6), (-0.6, 0.6), (-0.6, -0.6)]
  (along, across) = (toward.unit(), toward.turned(2).unit())

  // The arrow is kept on the map, even when it points off it.
  ahead = @at + along * 1.65
  middle = point(ahead.x.clamp(1.0, F64(columns - 1)), ahead.y.clamp(1.0, F64(rows - 1)))
  tip = middle + along * 0.75
  strokes: List<List<Point>> = [
    corners.map(((x, y)) => @at + point(x, y)),
    [middle - along * 0.75, tip],
    [tip - (along + across) * 0.55, tip, tip - (along - across) * 0.55],
  ]
  for points in strokes { line(pen, "#231a22", 0.4, points) }
  for points in strokes { line(pen, "#ffffff", 0.2, points) }
}

fn draw_grains(pen: Pen, from: Point, to: Point, seconds: F64) {
  for grain in 0..grain_count {
    flown = (seconds * 2.5 + F64(grain) / F64(grain_count)).floor_mod(1.0)
    scatter = point((F64(grain) * 2.4).cos(), (F64(grain) * 2.4).sin()) * 0.8
    at = from.mix(to + scatter, flown) - point(0.0, (flown * pi).sin() * 1.2)
    disc(pen, if grain % 2 == 0 { "#b8683f" } else { "#fcd9a0" }, at.x, at.y, 0.13)
  }
}
