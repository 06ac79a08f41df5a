// Makes the wind visible, with streaks of dust that ride it and a map of its shelters and lanes.
import browser
import random { Rng }
import ../rules/airflow { Airflow }
import ../rules/grid {
  Point, cell_count, cell_near, center_of, column_of, columns, point, row_of, rows,
}
import ../rules/grounds
import ../rules/weather { Strength }
import ./pen { Pen, box, cover_with }

data Streak { at: Point, seconds_left: F64 }

pub type Dust { streaks: List<Streak> = [], rng: Rng = random.new(1) }

pub fn Dust.new() -> Dust { Dust {} }

// This gives the number of streaks, and their speed in the open in cells a second.
table gusts(strength: Strength) -> (Int, F64) {
  :breeze => (130, 7.0)
  :stiff  => (220, 10.0)
  :gale   => (520, 16.0)
}

pub fn Dust.blow(edit self, air: Airflow, strength: Strength, seconds: F64) {
  (count, speed) = gusts(strength)
  for edit streak in @streaks {
    streak.at += air.toward.unit() * air.speeds[cell_near(streak.at)] * speed * seconds
    streak.seconds_left -= seconds
  }

  @streaks.retain(streak => streak.seconds_left > 0.0 and not grounds.walls[cell_near(streak.at)])
  while @streaks.size < count {
    at = point(@rng.float() * F64(columns + 8), @rng.float() * F64(rows + 8)) - 4.0
    @streaks.push(Streak { at, seconds_left: 0.3 + @rng.float() })
  }
}

pub fn Dust.draw(self, pen: Pen, air: Airflow, strength: Strength) {
  (_, speed) = gusts(strength)
  pen.begin_path()
  for streak in @streaks {
    length = air.speeds[cell_near(streak.at)] * speed * 0.13 * min(streak.seconds_left * 3.0, 1.0)
    tail = streak.at - air.toward.unit() * length
    pen.move_to(tail.x, tail.y)
    pen.line_to(streak.at.x, streak.at.y)
  }

  pen.stroke_style = "rgb(255 250 235 / 0.6)"
  pen.line_width = 0.075
  pen.stroke()
  if strength == :gale {
    box(pen, "rgb(232 170 100 / 0.13)", 0.0, 0.0, F64(columns), F64(rows))
  }
}

// Shelter is tinted blue. `layer` has one pixel for each cell, and is blurred as it's enlarged.
pub fn draw_shelter(pen: Pen, layer: Pen, air: Airflow) {
  var pixels = List<u8>()
  for speed in air.speeds {
    pixels.extend([50, 120, 215, u8(((1.0 - speed) * 62.0).to_int_clamped(0, 255))])
  }

  layer.put_image_data(ImageData(pixels, columns, sh: rows), 0, 0)
  cover_with(pen, layer)
}

// A fast lane is marked with arrowheads, which are larger where the wind is faster.
pub fn draw_lanes(pen: Pen, air: Airflow, seconds: F64) {
  along = air.toward.unit()
  across = point(-along.y, along.x) * 0.55
  pen.begin_path()
  for cell in 0..cell_count {
    is_marked = (column_of(cell) + row_of(cell)) % 2 == 0 and air.speeds[cell] > 1.2
    if not is_marked or grounds.walls[cell] { continue }
    pulse = (seconds * 6.0 - center_of(cell).dot(along) * 0.9).sin()
    size = (air.speeds[cell] - 1.0) * (0.45 + pulse * 0.08)
    tip = center_of(cell) + along * size / 2.0
    (left, right) = (tip - (along + across) * size, tip - (along - across) * size)
    pen.move_to(left.x, left.y)
    pen.line_to(tip.x, tip.y)
    pen.line_to(right.x, right.y)
  }

  pen.stroke_style = "rgb(14 110 118 / 0.6)"
  pen.line_width = 0.1
  pen.stroke()
}
