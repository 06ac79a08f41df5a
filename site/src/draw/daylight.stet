// The color of the light through the day, and the lamps that are lit at night.
import browser
import shading { Rgb, rgb }
import ../rules/grid { Point, columns, point, rows }
import ../rules/grounds { Door }
import ./inn
import ./pen { Pen, box }

const night = rgb(132, 128, 196)
const noon = rgb(255, 255, 255)

// The night is a bright one, since the player has fences to move before dawn.
const light_by_hour: List<(F64, Rgb)> = [
  (0.0, night),
  (3.5, night),
  (5.0, rgb(222, 184, 200)),
  (6.0, rgb(255, 240, 228)),
  (8.0, noon),
  (17.0, noon),
  (19.5, rgb(255, 206, 170)),
  (21.0, rgb(170, 142, 186)),
  (22.0, night),
  (24.0, night),
]

fn light_at(hour: F64) -> Rgb {
  next = light_by_hour.find_where(((from, _)) => from > hour) else return night
  ((from, before), (to, after)) = (light_by_hour[next - 1], light_by_hour[next])
  before.mix(after, F32((hour - from) / (to - from)))
}

pub fn draw(pen: Pen, hour: F64, beds_taken: [Door]) {
  light = light_at(hour)
  if light != noon {
    pen.global_composite_operation = :multiply
    box(pen, "rgb({light.r} {light.g} {light.b})", 0.0, 0.0, F64(columns), F64(rows))
    pen.global_composite_operation = :source_over
  }

  darkness = F64((noon.r - light.r) / (noon.r - night.r))
  if darkness == 0.0 { return }
  glow(pen, grid.center_of(grounds.well_step) - point(0.0, 1.5), 3.6, darkness * 0.3)
  for door in Door.all {
    glow(pen, inn.threshold(door) - point(0.0, 0.6), 4.6, darkness * 0.32)
    for window in inn.windows_of(door)[..beds_taken.count(taken => taken == door)] {
      glow(pen, window - point(0.0, 0.5), 1.1, darkness * 0.7)
    }
  }
}

fn glow(pen: Pen, at: Point, radius: F64, strength: F64) {
  halo = pen.create_radial_gradient(at.x, at.y, 0, at.x, at.y, radius)
  halo.add_color_stop(0, "rgb(255 170 70 / {strength})")
  halo.add_color_stop(1, "rgb(255 170 70 / 0)")
  pen.global_composite_operation = :lighter
  pen.fill_style = halo
  pen.fill_rect(at.x - radius, at.y - radius, radius * 2.0, radius * 2.0)
  pen.global_composite_operation = :source_over
}

expect light_at(12.0) == noon and light_at(0.0) == night and light_at(23.99) == night
