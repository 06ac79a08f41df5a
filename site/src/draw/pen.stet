// Short ways to draw the few shapes that the picture is made of. Everything is measured in cells.
import browser
import math { tau }
import ../rules/grid { Point }
import ../rules/grid

pub type Pen = CanvasRenderingContext2D

pub const shadow = "rgb(58 26 42 / 0.28)"

// A canvas that's off the page, for a part of the picture that's prepared separately.
pub fn new_layer(width: Int, height: Int) -> Pen {
  canvas = document.create_element("canvas")
  canvas.width = width
  canvas.height = height
  layer = canvas.get_context("2d") else panic("this browser can't draw on a canvas")
  measure_in_cells(layer)
  layer
}

pub fn measure_in_cells(pen: Pen) {
  scale = F64(pen.canvas.width) / F64(grid.columns)
  pen.set_transform(scale, 0.0, 0.0, scale, 0.0, 0.0)
  pen.line_cap = :round
  pen.line_join = :round
}

// When the browser's graphics are reset, a canvas loses its paint, and what `measure_in_cells` set.
pub fn is_wiped(pen: Pen) -> Bool { pen.line_cap != :round }

pub fn cover_with(pen: Pen, layer: Pen) {
  pen.draw_image(layer.canvas, 0, 0, grid.columns, grid.rows)
}

pub fn box(pen: Pen, color: Str, x: F64, y: F64, width: F64, height: F64) {
  pen.fill_style = color
  pen.fill_rect(x, y, width, height)
}

pub fn oval(pen: Pen, color: Str, x: F64, y: F64, half_width: F64, half_height: F64) {
  pen.fill_style = color
  pen.begin_path()
  pen.ellipse(x, y, half_width, half_height, 0, 0, tau)
  pen.fill()
}

pub fn disc(pen: Pen, color: Str, x: F64, y: F64, radius: F64) {
  oval(pen, color, x, y, radius, radius)
}

pub fn line(pen: Pen, color: Str, width: F64, points: [Point]) {
  pen.stroke_style = color
  pen.line_width = width
  outline(pen, points)
  pen.stroke()
}

pub fn polygon(pen: Pen, color: Str, points: [Point]) {
  pen.fill_style = color
  outline(pen, points)
  pen.fill()
}

fn outline(pen: Pen, points: [Point]) {
  pen.begin_path()
  for at in points { pen.line_to(at.x, at.y) }
}
