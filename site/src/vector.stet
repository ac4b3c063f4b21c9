// Lengths are in millimeters, with y pointing up. Angles are in degrees, counterclockwise.
pub data Vector { x: F64 = 0.0, y: F64 = 0.0 }
pub Vector is vector

// A bearing is an angle that's measured from straight up. This is the unit vector that has one.
pub fn toward(bearing: F64) -> Vector {
  radians = bearing.to_radians()
  Vector { x: -radians.sin(), y: radians.cos() }
}

pub fn Vector.bearing(self) -> F64 { (-@x).atan2(@y).to_degrees() }
pub fn Vector.dot(self, other: Vector) -> F64 { @x * other.x + @y * other.y }
pub fn Vector.cross(self, other: Vector) -> F64 { @x * other.y - @y * other.x }
pub fn Vector.length(self) -> F64 { @dot(self).sqrt() }

pub fn Vector.turned(self, angle: F64) -> Vector {
  up = toward(angle)
  Vector { x: @x * up.y + @y * up.x, y: @y * up.y - @x * up.x }
}

// Returns the same angle, between -180 and 180.
pub fn wrapped(angle: F64) -> F64 { angle - 360.0 * (angle / 360.0).round() }

expect wrapped(350.0) == -10.0 and wrapped(-730.0) == -10.0 and wrapped(45.0) == 45.0
expect toward(90.0).x.is_near(-1.0, 1e-12) and toward(-130.0).bearing().is_near(-130.0, 1e-9)
expect (Vector { x: 2.0, y: 1.0 }.turned(90.0) - Vector { x: -1.0, y: 2.0 }).length() < 1e-12
