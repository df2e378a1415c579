// Small shapes that all the drawings are made of. A pen here measures in tiles.
import browser
import math { tau }
import ../rules/grid { Point }

pub type Pen = CanvasRenderingContext2D

pub const ink = "#22384a"
pub const paper = "#fffaf0"

// Wipes the canvas, and sizes it to be sharp at this many pixels across.
pub fn fresh(canvas: HTMLCanvasElement, pixels: Int) -> Pen? {
  height = pixels * grid.rows / grid.columns
  if canvas.width != pixels or canvas.height != height {
    canvas.width = pixels
    canvas.height = height
  }

  pen = try canvas.get_context("2d")
  scale = F64(pixels) / F64(grid.columns)
  pen.set_transform(scale, 0, 0, scale, 0, 0)
  pen.clear_rect(0, 0, grid.columns, grid.rows)
  pen.line_cap = :round
  pen.line_join = :round
  pen
}

// Draws with the origin moved to `point`.
pub fn placed(pen: Pen, point: Point, scale: F64, draw: fn()) {
  pen.save()
  pen.translate(point.x, point.y)
  pen.scale(scale, scale)
  draw()
  pen.restore()
}

pub fn fill(pen: Pen, color: Str) {
  pen.fill_style = color
  pen.fill()
}

pub fn stroke(pen: Pen, color: Str, width: F64) {
  pen.stroke_style = color
  pen.line_width = width
  pen.stroke()
}

pub fn disc(pen: Pen, color: Str, x: F64, y: F64, radius: F64) {
  pen.begin_path()
  pen.arc(x, y, radius, 0, tau)
  fill(pen, color)
}

pub fn slab(pen: Pen, color: Str, x: F64, y: F64, width: F64, height: F64, radius: F64 = 0.0) {
  pen.begin_path()
  pen.round_rect(x, y, width, height, radius)
  fill(pen, color)
}

pub fn polygon(pen: Pen, color: Str, corners: [(F64, F64)]) {
  pen.begin_path()
  for corner in corners { pen.line_to(corner.0, corner.1) }
  pen.close_path()
  fill(pen, color)
}

pub fn line(pen: Pen, color: Str, width: F64, points: [(F64, F64)]) {
  pen.begin_path()
  for point in points { pen.line_to(point.0, point.1) }
  stroke(pen, color, width)
}

// A number from 0 to 1 that looks random, and is always the same for a seed.
pub fn scatter(seed: Int) -> F64 {
  ((F64(seed) * 12.9898).sin_full_range() * 43758.5453).floor_mod(1.0)
}
