// The bare ground and the paving, which are painted once and then shown under the sand.
import browser
import random { Rng }
import ../rules/grid { columns, point, rows }
import ../rules/grounds { Paving }
import ./pen { Pen, box, line, oval }

pub fn paint(width: Int, height: Int) -> Pen {
  layer = pen.new_layer(width, height)
  var rng = random.new(7)
  box(layer, "#e4d6bf", 0.0, 0.0, F64(columns), F64(rows))
  mottle(layer, edit rng)
  crack(layer, edit rng)
  scatter_stones(layer, edit rng)

  pavings = grounds.paths + [grounds.road]
  for paving in pavings { line(layer, "#b3a08c", paving.width + 0.3, paving.points) }
  for paving in pavings { line(layer, "#9d8f85", paving.width, paving.points) }
  for paving in pavings { lay_cobbles(layer, paving, edit rng) }
  layer
}

fn anywhere(edit rng: Rng) -> (F64, F64) { (rng.float() * F64(columns), rng.float() * F64(rows)) }

fn mottle(layer: Pen, edit rng: Rng) {
  for patch in 0..420 {
    (x, y) = anywhere(edit rng)
    size = 0.8 + rng.float() * 3.5
    color = if patch % 2 == 0 { "rgb(244 234 214 / 0.09)" } else { "rgb(196 172 148 / 0.06)" }
    oval(layer, color, x, y, size, size * 0.55)
  }
}

// Dry clay splits like a honeycomb, so this jostles the corners of one and joins most of them up.
fn crack(layer: Pen, edit rng: Rng) {
  (across, down) = (columns + 2, rows * 2 / 3 + 2)
  corners = List.filled_by(across * down, index => {
    (column, row) = (index % across, index / across)
    point(F64(column), F64(row) * 1.6 + F64((column + row) % 2) * 0.5)
      + point(rng.float(), rng.float()) * 0.75
      - 1.0
  })

  for index in 0..across * (down - 1) {
    (column, row) = (index % across, index / across)
    color = "rgb(140 112 92 / {rng.float() * 0.2})"
    if column + 1 < across {
      line(layer, color, 0.05, [corners[index], corners[index + 1]])
    }

    if (column + row) % 2 == 1 {
      line(layer, color, 0.05, [corners[index], corners[index + across]])
    }
  }
}

fn scatter_stones(layer: Pen, edit rng: Rng) {
  for _ in 0..420 {
    (x, y) = anywhere(edit rng)
    size = 0.035 + rng.float().powi(7) * 0.17
    oval(layer, "rgb(92 58 54 / 0.3)", x + size * 0.4, y + size * 0.4, size * 1.2, size * 0.8)
    oval(layer, "#c2ab92", x, y, size, size * 0.75)
  }

  for _ in 0..34 {
    (x, y) = anywhere(edit rng)
    for blade in -3..=3 {
      tip = point(x + F64(blade) * 0.13, y - 0.35 - rng.float() * 0.3)
      line(layer, "#8c8f5c", 0.05, [point(x + F64(blade) * 0.03, y), tip])
    }
  }
}

const cobble = 0.56
const cobble_colors = ["#bfb4a9", "#b2a69d", "#c7bcb0", "#aa9e96"]

fn lay_cobbles(layer: Pen, paving: Paving, edit rng: Rng) {
  half_count = ((paving.width / cobble - 1.0) / 2.0).round()
  for end in 1..paving.points.size {
    (from, to) = (paving.points[end - 1], paving.points[end])
    along = (to - from).normalize_or_zero()
    for course in 0..((to - from).length() / cobble).round().to_int_clamped() {
      for place in 0..=(half_count * 2.0).to_int_clamped() {
        aside = (F64(place) - half_count) * paving.width / (half_count * 2.0 + 1.0)
        at = from
          + along * (F64(course) + rng.float() * 0.4) * cobble
          + point(-along.y, along.x) * aside
        oval(
          layer,
          cobble_colors[rng.below(4)],
          at.x,
          at.y,
          0.2 + rng.float() * 0.1,
          0.18 + rng.float() * 0.06,
        )
      }
    }
  }
}
