import ./vector { toward }

const square = [
  Vector { x: 0.0, y: 0.0 },
  Vector { x: 6.0, y: 0.0 },
  Vector { x: 6.0, y: 6.0 },
  Vector { x: 0.0, y: 6.0 },
]

expect measure(square) == Region { area: 36.0, center: Vector { x: 3.0, y: 3.0 } }
expect spread(square) == 24.0

test "a line through two corners leaves a triangle" {
  triangle = below(square, Vector { x: 1.0, y: 1.0 }, 6.0)
  expect triangle.size == 3
  expect measure(triangle) == Region { area: 18.0, center: Vector { x: 2.0, y: 2.0 } }
}

test "a line that misses leaves everything or nothing" {
  expect below(square, toward(0.0), 7.0) == square
  expect measure(below(square, toward(0.0), -1.0)).area == 0.0
}

test "the two sides of any line add up to the whole" (bearing: i16, tenths: i8) {
  (up, level) = (toward(F64(bearing)), F64(tenths) / 10.0)
  (under, over) = (measure(below(square, up, level)), measure(below(square, -up, -level)))
  expect (under.area + over.area).is_near(36.0, 1e-9)
  expect (under.center.x * under.area + over.center.x * over.area).is_near(108.0, 1e-9)
}
