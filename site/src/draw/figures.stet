// The things that move about on the sand: fences, guests and the sign.
import browser
import math { pi, tau }
import ../rules/fences { Fence, fence_height }
import ../rules/grid { Point, cell_near, center_of, point }
import ../rules/grounds { Door }
import ../rules/guest { Guest, pace, patience }
import ../rules/news { Plea }
import ./inn
import ./pen { Pen, box, disc, line, oval, polygon, shadow }

const slat_count = 21
const dark_wood = "#4b3226"

pub fn mark_fence(pen: Pen, color: Str, fence: Fence) {
  (from, to) = fence.ends()
  line(pen, color, 1.5, [from, to])
}

pub fn draw_fence(pen: Pen, fence: Fence, number: Int, depths: [F64]) {
  (from, to) = fence.ends()
  feet = List.filled_by(slat_count, slat => from.mix(to, F64(slat) / F64(slat_count - 1)))

  // A fence that runs north and south would be seen end on, with its slats hiding each other and
  // its rails. So it's drawn as if seen from the east, with a short shadow.
  (upright, cast) = if fence.along.dx == 0 {
    (point(-1.2, -0.55), point(0.4, 0.05))
  } else {
    (point(0.0, -1.35), point(1.15, 0.15))
  }

  shares = feet.map(foot => showing(depths[cell_near(foot)]))
  slats = shares.map(share => upright * share)
  for index, foot in feet { line(pen, shadow, 0.2, [foot, foot + cast * shares[index]]) }

  for share in [0.3, 0.75] {
    line(pen, dark_wood, 0.09, List.filled_by(slat_count, slat => feet[slat] + slats[slat] * share))
  }

  for index, foot in feet {
    if index % 5 == 0 {
      line(pen, dark_wood, 0.26, [foot, foot + slats[index] * 1.15])
    } else {
      line(pen, "#8a5f3c", 0.17, [foot, foot + slats[index]])
    }
  }

  draw_tag(pen, center_of(fence.middle), "{number}")
}

// The share of a slat that stands clear of the sand. Its tip always shows, so it can be found.
fn showing(depth: F64) -> F64 { max(1.0 - depth / F64(fence_height), 0.15) }

fn draw_tag(pen: Pen, at: Point, text: Str) {
  disc(pen, "#fffaf0", at.x, at.y, 0.68)
  disc(pen, "#17707e", at.x, at.y, 0.56)
  write(pen, "#fffaf0", at, text)
}

fn write(pen: Pen, color: Str, at: Point, text: Str) {
  // A browser may round a font up to its smallest size, so this one is large and scaled down.
  pen.save()
  pen.translate(at.x, at.y)
  pen.scale(0.04, 0.04)
  pen.font = "bold 20px system-ui, sans-serif"
  pen.text_align = :center
  pen.text_baseline = :middle
  pen.fill_style = color
  pen.fill_text(text, 0, 1)
  pen.restore()
}

// The board is on a post over its door, high enough to clear the deepest drift and a guest's plea.
pub fn draw_sign(pen: Pen, door: Door) {
  foot = inn.threshold(door)
  middle = foot - point(0.0, 5.0)
  line(pen, dark_wood, 0.36, [middle, foot - point(0.0, 2.1)])
  box(pen, dark_wood, middle.x - 2.9, middle.y - 1.25, 5.8, 2.5)
  box(pen, "#ffd83d", middle.x - 2.7, middle.y - 1.05, 5.4, 2.1)
  write(pen, dark_wood, middle - point(0.0, 0.46), "Next door,")
  write(pen, dark_wood, middle + point(0.0, 0.42), "please")
}

const robes = ["#2c4f9e", "#a32a4c", "#1f7a66", "#6a3f9c", "#27303f", "#b8431f", "#12708f"]
const skins = ["#8a5636", "#e2b088", "#5e3a26", "#c48a5c"]

// `since_tick` is the share of a tick that has gone by, which keeps a walk smooth.
pub fn position(guest: Guest, since_tick: F64) -> Point {
  left = (F64(guest.effort_left) - since_tick * F64(pace)) / F64(guest.step_effort)
  center_of(guest.at).mix(center_of(guest.from), left.clamp(0.0, 1.0))
}

// Dots mark the rest of the route that a guest has chosen.
pub fn draw_route(pen: Pen, guest: Guest) {
  var at = center_of(guest.from)
  for direction in guest.route {
    at += point(F64(direction.dx), F64(direction.dy))
    disc(pen, robes[guest.id % robes.size], at.x, at.y, 0.11)
  }
}

pub fn draw_guest(pen: Pen, guest: Guest, foot: Point, seconds: F64) {
  stride = if guest.from == guest.at { 0.0 } else { (seconds * 11.0 + F64(guest.id)).sin() }
  facing = if center_of(guest.at).x < center_of(guest.from).x { -1.0 } else { 1.0 }
  (x, y) = (foot.x, foot.y + 0.3 - stride.abs() * 0.08)
  robe = robes[guest.id % robes.size]

  oval(pen, shadow, foot.x + 0.35, foot.y + 0.35, 0.75, 0.22)
  for side in [-1.0, 1.0] {
    oval(pen, "#3a2620", x + side * (0.1 + stride * 0.22), foot.y + 0.3, 0.17, 0.1)
  }

  oval(pen, "#94643a", x - facing * 0.4, y - 0.95, 0.3, 0.38)
  polygon(pen, robe, [
    point(x - 0.46, y - 0.1),
    point(x - 0.27, y - 1.3),
    point(x + 0.27, y - 1.3),
    point(x + 0.46, y - 0.1),
  ])
  disc(pen, robe, x, y - 1.2, 0.29)
  disc(pen, skins[guest.id % skins.size], x + facing * 0.05, y - 1.6, 0.26)
  if guest.id % 3 == 0 {
    oval(pen, "#d9b25f", x, y - 1.75, 0.52, 0.13)
    oval(pen, "#d9b25f", x, y - 1.86, 0.24, 0.19)
  } else {
    oval(
      pen,
      if guest.id % 3 == 1 { "#fffaf0" } else { robe },
      x - facing * 0.03,
      y - 1.8,
      0.33,
      0.22,
    )
  }
}

// A guest who has no way to go shows what they want, in a ring that runs out with their patience.
pub fn draw_plea(pen: Pen, guest: Guest, plea: Plea, foot: Point) {
  at = point(foot.x.clamp(1.3, F64(grid.columns) - 1.3), max(foot.y - 3.1, 1.3))
  disc(pen, "#fffaf0", at.x, at.y, 1.15)
  pen.stroke_style = "#d8352a"
  pen.line_width = 0.24
  pen.begin_path()
  pen.arc(
    at.x,
    at.y,
    1.03,
    -pi / 2.0,
    -pi / 2.0 + tau * (1.0 - F64(guest.ticks_stuck) / F64(patience)),
  )
  pen.stroke()

  match plea {
    :free_bed => inn.arch(pen, "#70503c", at + point(0.0, 0.55), 0.8, 1.15)
    :out_of(door) => inn.arch(pen, inn.door_color(door), at + point(0.0, 0.55), 0.8, 1.15)
    :well => {
      disc(pen, "#2a8fc0", at.x, at.y + 0.2, 0.4)
      polygon(pen, "#2a8fc0", [
        at + point(-0.35, 0.0),
        at + point(0.0, -0.65),
        at + point(0.35, 0.0),
      ])
    }
    :roads_end => write(pen, "#4a3340", at, "?")
  }
}
