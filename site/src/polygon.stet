// A polygon is a list of corners. Every polygon here is convex, and runs counterclockwise.
import ./vector { Vector }

pub data Region { area: F64, center: Vector }

// An empty polygon has no center, and is given the origin.
pub fn measure(corners: [Vector]) -> Region {
  var area = 0.0, moment = Vector {}
  for i, corner in corners {
    next = corners[(i + 1) % corners.size]
    triangle = corner.cross(next) / 2.0
    area += triangle
    moment += (corner + next) * (triangle / 3.0)
  }

  Region { area, center: if area > 0.0 { moment * (1.0 / area) } else { Vector {} } }
}

// The mean of the squared distance from the origin, which says how hard a shape is to spin.
pub fn spread(corners: [Vector]) -> F64 {
  var total = 0.0
  for i, corner in corners {
    next = corners[(i + 1) % corners.size]
    total += corner.cross(next) * (corner.dot(corner) + corner.dot(next) + next.dot(next)) / 12.0
  }

  total / measure(corners).area
}

// Returns the part of the polygon where `point.dot(up) <= level`.
pub fn below(corners: [Vector], up: Vector, level: F64) -> List<Vector> {
  var kept = List<Vector>()
  for i, corner in corners {
    next = corners[(i + 1) % corners.size]
    (here, there) = (corner.dot(up) - level, next.dot(up) - level)
    if here <= 0.0 { kept.push(corner) }
    if here * there < 0.0 {
      kept.push(corner + (next - corner) * (here / (here - there)))
    }
  }

  kept
}
