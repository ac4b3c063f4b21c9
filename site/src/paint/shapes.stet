// Small drawing steps that the other painters share. They all work in millimeters, with y up.
import browser
import math { tau }
import ../vector { Vector }

pub type Pen = CanvasRenderingContext2D

pub fn trace_polygon(pen: Pen, corners: [Vector]) {
  pen.begin_path()
  for corner in corners { pen.line_to(corner.x, corner.y) }

  pen.close_path()
}

pub fn trace_circle(pen: Pen, center: Vector, radius: F64) {
  pen.begin_path()
  pen.arc(center.x, center.y, radius, 0, tau)
}

pub fn fill(pen: Pen, color: Str) {
  pen.fill_style = color
  pen.fill()
}

pub fn stroke(pen: Pen, color: Str, width: F64) {
  pen.stroke_style = color
  pen.line_width = width
  pen.stroke()
}

pub fn dot(pen: Pen, center: Vector, radius: F64, color: Str) {
  trace_circle(pen, center, radius)
  fill(pen, color)
}

pub fn line(pen: Pen, from: Vector, to: Vector, color: Str, width: F64) {
  pen.begin_path()
  pen.move_to(from.x, from.y)
  pen.line_to(to.x, to.y)
  stroke(pen, color, width)
}

pub fn write(pen: Pen, words: Str, center: Vector, size: F64, color: Str) {
  placed(pen, center, 0.0, () => {
    pen.scale(1, -1)
    pen.font = "700 {size}px system-ui, sans-serif"
    pen.text_align = :center
    pen.fill_style = color
    pen.fill_text(words, 0, size * 0.36)
  })
}

// Paints with the origin moved to `at`, and turned by `angle`. The pen is then put back as it was.
pub fn placed(pen: Pen, at: Vector, angle: F64, paint: fn()) {
  pen.save()
  pen.translate(at.x, at.y)
  pen.rotate(angle.to_radians())
  paint()
  pen.restore()
}

// A number from 0 to 1 that looks random, but is the same in every frame.
pub fn scatter(index: Int, salt: F64) -> F64 {
  ((F64(index) * 12.9898 + salt * 78.233).sin() * 43758.5453).floor_mod(1.0)
}
