// Which part of the scene the canvas shows. The brine's surface is at y = 0.
import ./vector { Vector }

// This many millimeters always fit, whatever the shape of the canvas.
const least_width = 372.0
const least_height = 460.0

pub const carving_focus = Vector { y: 180.0 }

// `width` and `height` are those of the canvas, in CSS pixels.
pub data Camera { focus: Vector, width: F64, height: F64 }

pub fn Camera.scale(self) -> F64 { min(@width / least_width, @height / least_height) }

pub fn Camera.to_scene(self, x: F64, y: F64) -> Vector {
  @focus + Vector { x: x - @width / 2.0, y: @height / 2.0 - y } * (1.0 / @scale())
}

pub fn Camera.top_right(self) -> Vector { @to_scene(@width, 0.0) }
pub fn Camera.bottom_left(self) -> Vector { @to_scene(0.0, @height) }

// How far the nearest edge of the canvas is from a point that's on it.
pub fn Camera.room_around(self, point: Vector) -> F64 {
  (above, below) = (@top_right() - point, point - @bottom_left())
  min(min(above.x, above.y), min(below.x, below.y))
}

test "a wide canvas shows more at the sides, and a tall one more above and below" {
  wide = Camera { focus: carving_focus, width: 2000.0, height: 920.0 }
  tall = Camera { focus: carving_focus, width: 372.0, height: 600.0 }
  expect wide.top_right() == Vector { x: 500.0, y: 410.0 }
  expect tall.bottom_left() == Vector { x: -186.0, y: -120.0 }
}
