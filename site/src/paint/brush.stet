// Small drawing helpers that both canvases use.
import browser
import math { tau }
import ../scene/tiles { Tile }
import ../scene/vector { Spot }

pub type Pen = CanvasRenderingContext2D

pub fn size_of(canvas: HTMLCanvasElement) -> Spot {
  Spot { x: F64(canvas.client_width), y: F64(canvas.client_height) }
}

// Wipes a canvas, and gives a pen that measures in CSS pixels but is as sharp as the screen.
pub fn fresh_pen(canvas: HTMLCanvasElement, size: Spot) -> Pen? {
  ratio = window.device_pixel_ratio
  (width, height) =
    ((size.x * ratio).to_int_clamped(1, 8192), (size.y * ratio).to_int_clamped(1, 8192))
  if canvas.width != width { canvas.width = width }
  if canvas.height != height { canvas.height = height }
  pen = try canvas.get_context("2d")
  pen.reset_transform()
  pen.clear_rect(0, 0, width, height)
  pen.scale(ratio, ratio)
  pen.line_cap = :round
  pen.line_join = :round
  pen
}

// Draws with the tile's top left corner at (0, 0), and its bottom right at (1, 1).
pub fn inside(pen: Pen, tile: Tile, draw: fn()) {
  pen.save()
  pen.transform(
    tile.across.x, tile.across.y, tile.down.x, tile.down.y, tile.center.x, tile.center.y,
  )
  pen.translate(-0.5, -0.5)
  draw()
  pen.restore()
}

pub fn wash(pen: Pen, color: Str) { box(pen, color, 0.0, 0.0, 1.0, 1.0) }
pub fn shade(pen: Pen, tile: Tile) { wash(pen, "rgb(50 20 30 / {tile.shade * 0.42})") }

pub fn box(pen: Pen, color: Str, x: F64, y: F64, width: F64, height: F64) {
  pen.fill_style = color
  pen.fill_rect(x, y, width, height)
}

// The line stays inside the tile, so that its neighbors can't paint over it.
pub fn border(pen: Pen, color: Str, width: F64) {
  pen.stroke_style = color
  pen.line_width = width
  pen.stroke_rect(width / 2.0, width / 2.0, 1.0 - width, 1.0 - width)
}

pub fn dot(pen: Pen, color: Str, x: F64, y: F64, radius: F64) {
  pen.fill_style = color
  pen.begin_path()
  pen.arc(x, y, radius, 0, tau)
  pen.fill()
}

pub fn ring(pen: Pen, color: Str, radius: F64, width: F64) {
  pen.begin_path()
  pen.arc(0.5, 0.5, radius, 0, tau)
  stroke(pen, color, width)
}

pub fn polygon(pen: Pen, color: Str, corners: [Spot]) {
  follow(pen, corners)
  pen.fill_style = color
  pen.fill()
}

pub fn line(pen: Pen, color: Str, width: F64, spots: [Spot]) {
  follow(pen, spots)
  stroke(pen, color, width)
}

pub fn stroke(pen: Pen, color: Str, width: F64) {
  pen.stroke_style = color
  pen.line_width = width
  pen.stroke()
}

fn follow(pen: Pen, spots: [Spot]) {
  pen.begin_path()
  for spot in spots { pen.line_to(spot.x, spot.y) }
}
