// Turns whole slabs into smooth, sunlit dunes, a pixel at a time.
import shading { Rgb, rgb, smoothstep }
import vectors
import ../rules/going { deepest_wade }
import ../rules/grid { Direction, cell_count, columns, neighbor, rows }
import ../rules/grounds

// This is how many pixels there are along a cell's side.
const detail = 10
pub const width = columns * detail
pub const height = rows * detail

// Sand that's thinner than this isn't drawn.
const thinnest = 0.2

pub type Relief {
  // These follow the real depths with a slight lag, so that single slabs don't flicker.
  pub readonly depths: List<F64>,
  pub readonly pixels: List<u8>,
  wobble: List<F64>,
  palette: List<u8>,
}

pub fn Relief.new() -> Relief {
  Relief {
    depths: List.filled(cell_count, 0.0),
    pixels: List.filled(width * height * 4, u8(0)),
    wobble: List.filled_by(width * height, pixel => wobble_at(pixel)),
    palette: palette(),
  }
}

// Keeps the ripples from being straight.
fn wobble_at(pixel: Int) -> F64 {
  at = shading.vec2(F32(pixel % width), F32(pixel / width))
  F64(shading.noise(at / 26.0) * 2.2 + shading.noise(at / 9.0) * 0.5)
}

// Moves some share of the way to the real depths, and returns false if it was already there.
pub fn Relief.follow(edit self, depths: [Int], share: F64) -> Bool {
  var has_moved = false
  for cell in 0..cell_count {
    gap = F64(depths[cell]) - @depths[cell]
    @depths[cell] += gap * share
    if gap.abs() > 0.02 { has_moved = true }
  }

  has_moved
}

pub fn Relief.paint(edit self, wind: Direction) {
  depths = banked_on_walls(@depths)
  lights = sunlight(depths)
  (ripples_x, ripples_y) = (wind.unit().x / 5.5, wind.unit().y / 5.5)
  @pixels.fill(0)
  for y, down in blends_down {
    (depth_row, light_row) = (down.between_rows(depths), down.between_rows(lights))
    for x, across in blends_across {
      depth = across.of(depth_row)
      if depth < thinnest { continue }

      pixel = y * width + x
      phase = F64(x) * ripples_x + F64(y) * ripples_y + depth * 0.35 + @wobble[pixel]
      ripple = (phase - phase.floor() - 0.5).abs() - 0.25
      light = across.of(light_row)
      color = palette_index(depth + ripple * 0.4, light + ripple * (0.4 + max(light, 0.0)))
      for channel in 0..4 { @pixels[pixel * 4 + channel] = @palette[color + channel] }
    }
  }
}

// A wall holds no sand, but a drift should look as if it leans on it, and not slope down to it.
fn banked_on_walls(depths: [F64]) -> List<F64> {
  List.filled_by(cell_count, cell => {
    if not grounds.walls[cell] { return depths[cell] }
    var deepest = 0.0
    for way in Direction.all {
      if neighbor(cell, way) is some(other) { deepest = max(deepest, depths[other]) }
    }

    deepest
  })
}

// How steeply each cell rises toward the sun's far side. The sun is a little north of west.
fn sunlight(depths: [F64]) -> List<F64> {
  List.filled_by(cell_count, cell => {
    rise(depths, cell, :east) * 0.3 + rise(depths, cell, :south_east) * 0.22
  })
}

fn rise(depths: [F64], cell: grid.Cell, way: Direction) -> F64 {
  depths[neighbor(cell, way) else cell] - depths[neighbor(cell, way.opposite()) else cell]
}

// The four cells that a pixel is blended from along one axis, and their weights.
data Blend { a: i32, b: i32, c: i32, d: i32, weights: vectors.Vec4<F64> }

inline fn Blend.of(self, values: [F64], stride: Int = 1, offset: Int = 0) -> F64 {
  values[@a * stride + offset] * @weights.x
    + values[@b * stride + offset] * @weights.y
    + values[@c * stride + offset] * @weights.z
    + values[@d * stride + offset] * @weights.w
}

fn Blend.between_rows(self, cells: [F64]) -> List<F64> {
  List.filled_by(columns, column => @of(cells, stride: columns, offset: column))
}

// This is a cubic B-spline, which rounds off the slabs and never dips below the ground.
fn blends(cells: Int) -> List<Blend> {
  List.filled_by(cells * detail, pixel => {
    place = (F64(pixel) + 0.5) / F64(detail) - 0.5
    first = place.floor().to_int_clamped() - 1
    near = [0, 1, 2, 3].map(offset => i32((first + offset).clamp(0, cells - 1)))
    t = place - place.floor()
    s = 1 - t
    weights = vectors.vec4(s * s * s, 4 + (3 * t - 6) * t * t, 4 + (3 * s - 6) * s * s, t * t * t)
    Blend { a: near[0], b: near[1], c: near[2], d: near[3], weights: weights / 6 }
  })
}

const blends_across = blends(columns)
const blends_down = blends(rows)

// Colors are worked out once, for depths from 0 to 8 and for slopes from -2 to 2.
const shades = 128

inline fn palette_index(depth: F64, light: F64) -> Int {
  row = (depth * 16.0).to_int_clamped(0, shades - 1)
  (row * shades + ((light + 2.0) * 32.0).to_int_clamped(0, shades - 1)) * 4
}

fn palette() -> List<u8> {
  var bytes = List<u8>()
  for index in 0..shades * shades {
    depth = F32(index / shades) / 16
    color = sand_color(depth, F32(index % shades) / 32 - 2)
    opacity = smoothstep(0.2, 0.7, depth) * 0.35 + smoothstep(0.7, 1.0, depth) * 0.65
    for channel in [color.r, color.g, color.b, opacity * 255] {
      bytes.push(u8(channel.to_int_clamped(0, 255)))
    }
  }

  bytes
}

// Sand that's too deep to wade is redder, so that the player can see what will stop a guest.
fn sand_color(depth: F32, light: F32) -> Rgb {
  deep = smoothstep(-0.35, 0, depth - F32(deepest_wade) - 0.5)
  level = rgb(234, 182, 120).mix(rgb(226, 150, 84), deep)
  lit = level.mix(rgb(252, 206, 140), smoothstep(-0.3, 2.6, light))
  shaded = rgb(212, 148, 102).mix(rgb(184, 104, 66), deep)
  darkest = rgb(140, 70, 62)
  lit.mix(shaded.mix(darkest, smoothstep(0.2, 3, -light)), smoothstep(0.2, 0.42, -light))
}
