// The inn and its well, seen from above and a little to the south.
import browser
import math { pi }
import ../rules/grid { Point, center_of, columns, point }
import ../rules/grounds { Block, Door, east_lodge, hall, well, west_lodge }
import ./pen { Pen, box, disc, line, oval, polygon, shadow }

const wall_height = 2.9

// The roof is drawn this far north of where the building stands.
const lean = 1.0

pub table door_color(door: Door) -> Str {
  :blue  => "#2f6fb3"
  :red   => "#c23b32"
  :green => "#2e8560"
}

fn edges(block: Block) -> (F64, F64, F64, F64) {
  (F64(block.left), F64(block.top), F64(block.left + block.width), F64(block.top + block.height))
}

// `beds_taken` has a door for each guest who is in bed behind it.
pub fn draw(pen: Pen, beds_taken: [Door]) {
  for block in [west_lodge, east_lodge, hall] { cast_shadow(pen, block) }
  for block in [west_lodge, east_lodge, hall] { draw_block(pen, block) }
  draw_roof_things(pen)
  draw_dome(pen, 30.5, 14.6)
  for door in Door.all {
    draw_door(pen, door)
    for bed, window in windows_of(door) {
      is_lit = bed < beds_taken.count(taken => taken == door)
      arch(pen, "#4a3340", window + point(0.0, 0.08), 0.86, 1.16)
      if is_lit { arch(pen, "#ffd25e", window, 0.7, 1.0) }
    }
  }

  draw_well(pen)
}

fn cast_shadow(pen: Pen, block: Block) {
  (_, top, right, bottom) = edges(block)
  polygon(pen, shadow, [
    point(right, top - lean),
    point(right + 1.7, top + 0.4),
    point(right + 1.7, bottom + 0.4),
    point(right, bottom),
  ])
}

fn draw_block(pen: Pen, block: Block) {
  (left, top, right, bottom) = edges(block)
  (width, eaves) = (right - left, bottom - wall_height)
  box(pen, "#fffaf0", left, top - lean, width, eaves - top + lean)
  box(pen, "#cdb9a4", left + 0.3, top - lean + 0.3, width - 0.6, eaves - top + lean - 0.6)
  box(pen, "#eadcc8", left + 0.55, top - lean + 0.6, width - 0.85, eaves - top + lean - 0.9)
  box(pen, "#f3e7d6", left, eaves, width, wall_height)
  box(pen, "#d8c4b0", left, eaves, width, 0.16)
  box(pen, "#5f8fa8", left, bottom - 0.55, width, 0.55)
  for beam in 0..block.width {
    disc(pen, "#70503c", left + F64(beam) + 0.5, eaves + 0.42, 0.11)
  }

  pen.stroke_style = "rgb(88 60 52 / 0.55)"
  pen.line_width = 0.07
  pen.stroke_rect(left, top - lean, width, bottom - top + lean)
}

fn draw_roof_things(pen: Pen) {
  box(pen, "#a8402f", 17.3, 14.75, 2.4, 0.9)
  for stripe in 0..4 {
    box(pen, "#f0c270", 17.55 + F64(stripe) * 0.56, 14.75, 0.2, 0.9)
  }

  for x in [42.3, 43.0, 43.7] {
    oval(pen, "#b9683f", x, 15.2, 0.28, 0.36)
    oval(pen, "#5e3326", x, 14.93, 0.15, 0.08)
  }
}

fn draw_dome(pen: Pen, x: F64, y: F64) {
  oval(pen, shadow, x + 0.7, y + 0.75, 2.2, 1.0)
  oval(pen, "#fffaf0", x, y + 0.55, 2.2, 1.05)
  glaze = pen.create_radial_gradient(x - 0.8, y - 1.0, 0.1, x, y - 0.2, 2.4)
  glaze.add_color_stop(0, "#8fdcd4")
  glaze.add_color_stop(1, "#17707e")
  pen.fill_style = glaze
  pen.begin_path()
  pen.ellipse(x, y + 0.35, 1.95, 2.3, 0, pi, 0)
  pen.ellipse(x, y + 0.35, 1.95, 0.9, 0, 0, pi)
  pen.fill()
  line(pen, "#70503c", 0.1, [point(x, y - 1.9), flag_top])
}

const flag_top = point(30.5, 10.6)

// The middle of the foot of a door.
pub fn threshold(door: Door) -> Point { center_of(door.step) - point(0.0, 0.5) }

// Each bed has a window beside its door.
pub fn windows_of(door: Door) -> [Point; 2] {
  [threshold(door) + point(-2.1, -1.0), threshold(door) + point(2.1, -1.0)]
}

fn draw_door(pen: Pen, door: Door) {
  foot = threshold(door)
  arch(pen, "#fffaf0", foot, 2.0, 2.35)
  arch(pen, door_color(door), foot, 1.5, 2.1)
  line(pen, "rgb(0 0 0 / 0.3)", 0.05, [foot - point(0.0, 0.05), foot - point(0.0, 2.05)])
  for side in [-0.18, 0.18] { disc(pen, "#f4cf6e", foot.x + side, foot.y - 0.9, 0.07) }
}

pub fn arch(pen: Pen, color: Str, foot: Point, width: F64, height: F64) {
  pen.fill_style = color
  pen.begin_path()
  pen.move_to(foot.x - width / 2.0, foot.y)
  pen.arc(foot.x, foot.y - height + width / 2.0, width / 2.0, pi, 0)
  pen.line_to(foot.x + width / 2.0, foot.y)
  pen.fill()
}

fn draw_well(pen: Pen) {
  (left, _, right, bottom) = edges(well)
  (x, y) = ((left + right) / 2.0, bottom - 1.5)
  oval(pen, shadow, x + 0.6, y + 0.9, 1.7, 0.8)
  oval(pen, "#8f8279", x, y + 0.7, 1.45, 0.8)
  box(pen, "#8f8279", x - 1.45, y, 2.9, 0.7)
  oval(pen, "#d5cabd", x, y, 1.45, 0.8)
  oval(pen, "#1d5670", x, y, 1.05, 0.52)
  oval(pen, "#46a8bd", x, y + 0.15, 0.85, 0.35)
  frame = [
    point(x - 1.25, y),
    point(x - 1.25, y - 1.8),
    point(x + 1.25, y - 1.8),
    point(x + 1.25, y),
  ]
  line(pen, "#70503c", 0.17, frame)
  line(pen, "#4a3340", 0.04, [point(x, y - 1.8), point(x, y - 1.0)])
  box(pen, "#b9683f", x - 0.22, y - 1.05, 0.44, 0.45)
}

// Sand climbs the south walls, by stretching the strip of the dunes' picture that lies before them.
pub fn draw_drifts(pen: Pen, dunes: Pen, depths: [F64]) {
  scale = F64(dunes.canvas.width) / F64(columns)
  for block in [west_lodge, hall, east_lodge, well] {
    (left, _, right, bottom) = edges(block)
    front = depths[(block.top + block.height) * columns + block.left..][..block.width]
    pen.save()
    outline_drift(pen, point(left, bottom), front)
    pen.clip()
    (width, tall) = (right - left, wall_height + 1.0)
    pen.draw_image(
      dunes.canvas,
      left * scale,
      bottom * scale,
      width * scale,
      1.0,
      left,
      bottom - tall + 0.1,
      width,
      tall,
    )
    pen.restore()
  }
}

fn outline_drift(pen: Pen, corner: Point, depths: [F64]) {
  tops = depths.map(depth => corner.y - (depth * 0.4 - 0.15).clamp(0.0, wall_height + 0.6))
  pen.begin_path()
  pen.move_to(corner.x, corner.y + 0.1)
  pen.line_to(corner.x, tops[0])
  for index, top in tops {
    next = tops.get(index + 1) else top
    x = corner.x + F64(index)
    pen.quadratic_curve_to(x + 0.5, top, x + 1.0, (top + next) / 2.0)
  }

  pen.line_to(corner.x + F64(tops.size), corner.y + 0.1)
}

// The pennant on the dome and the palms show which way the wind blows.
pub fn draw_in_wind(pen: Pen, wind: Point, seconds: F64) {
  flutter = point(-wind.y, wind.x) * (seconds * 9.0).sin() * 0.14
  (upper, lower) = (flag_top, flag_top + point(0.0, 0.8))
  middle = upper.mix(lower, 0.5)
  belly = middle + wind * 0.8 - flutter + point(0.25, 0.0) * wind.y
  polygon(pen, "#d8352a", [
    upper,
    belly - point(0.0, 0.3),
    middle + wind * 2.2 + flutter,
    belly + point(0.0, 0.3),
    lower,
  ])

  sway = wind * (0.3 + (seconds * 1.7).sin() * 0.1)
  draw_palm(pen, point(50.9, 23.4), point(51.9, 19.2) + sway, sway)
  draw_palm(pen, point(18.0, 13.95), point(17.3, 11.4) + sway, sway)
  draw_palm(pen, point(43.2, 13.95), point(43.9, 11.9) + sway, sway)
}

fn draw_palm(pen: Pen, foot: Point, crown: Point, sway: Point) {
  line(pen, "#7d5a40", 0.28, [
    foot,
    point(foot.x + (crown.x - foot.x) * 0.25, (foot.y + crown.y) / 2.0),
    crown,
  ])
  for frond in 0..9 {
    angle = F64(frond) * 0.7 + foot.x
    out = point(angle.cos() * 2.0, angle.sin() * 1.25)
    tip = crown + out + sway + point(0.0, 0.5)
    bend = crown + out * 0.55 - point(0.0, 0.75)
    pen.fill_style = if frond % 2 == 0 { "#3d7a4c" } else { "#58965a" }
    pen.begin_path()
    pen.move_to(crown.x, crown.y)
    pen.quadratic_curve_to(bend.x, bend.y, tip.x, tip.y)
    pen.quadratic_curve_to(bend.x + 0.3, bend.y + 0.85, crown.x, crown.y)
    pen.fill()
  }
}
