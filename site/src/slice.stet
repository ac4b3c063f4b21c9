// Slices and the things that they must miss lie on a grid of whole millimeters, so whether a slice
// touches something is decided exactly, with no rounding.
import json { Json }
import ./polygon
import ./vector { Vector, toward }

const grid_limit = 2000

pub type Coordinate = Int where -grid_limit <= it <= grid_limit
pub type Radius = Int where 1 <= it <= grid_limit
pub data Point is Json { x: Coordinate, y: Coordinate }
pub data Disc { center: Point, radius: Radius }

// The endless line through two points. The ice on its left is kept.
pub data Slice is Json { from: Point, to: Point }

// A deeper slice takes more ice.
pub type Shift = deeper | shallower

pub fn Point.new(x: Coordinate, y: Coordinate) -> Point { Point { x, y } }
pub fn Point.vector(self) -> Vector { Vector { x: F64(@x), y: F64(@y) } }

pub fn Point.nearest(place: Vector) -> Point {
  Point {
    x: place.x.round().to_int_clamped(-grid_limit, grid_limit),
    y: place.y.round().to_int_clamped(-grid_limit, grid_limit),
  }
}

pub fn Slice.new(x1: Coordinate, y1: Coordinate, x2: Coordinate, y2: Coordinate) -> Slice {
  Slice { from: Point(x1, y1), to: Point(x2, y2) }
}

// The line that's `distance` from the origin, in the direction of `bearing`.
pub fn Slice.at(bearing: Int, distance: Int) -> Slice {
  middle = toward(F64(bearing)) * F64(distance)
  half = toward(F64(bearing) + 90.0) * 1000.0
  Slice { from: Point.nearest(middle - half), to: Point.nearest(middle + half) }
}

pub fn Slice.reversed(self) -> Slice {
  claim every point: Point { twice_area(result, point) == -twice_area(self, point) }
  claim every disc: Disc { touches(result, disc) == touches(self, disc) }

  Slice { from: @to, to: @from }
}

// Moves the line by a millimeter. This is none if that would take one of its ends off the grid.
pub fn Slice.shifted(self, shift: Shift) -> Slice? {
  claim every moved: Slice {
    if @from != @to { (result == moved) == is_shifted(self, moved, shift) }
  }

  (dx, dy) = (@to.x - @from.x, @to.y - @from.y)
  step = if shift == :deeper { 1 } else { -1 }
  (x, y) = if dy.abs() <= dx.abs() { (0, step * dx.sign()) } else { (-step * dy.sign(), 0) }
  Slice { from: try @from.moved(x, y), to: try @to.moved(x, y) }
}

fn Point.moved(self, x: Int, y: Int) -> Point? {
  Point { x: try Coordinate.of(@x + x), y: try Coordinate.of(@y + y) }
}

// Both ends move alike, by 1 mm: up or down if the line is within 45° of level, and otherwise
// sideways. They go into the ice that was kept just if the shift is deeper.
pub spec fn is_shifted(line: Slice, moved: Slice, shift: Shift) -> Bool {
  (x, y) = (moved.from.x - line.from.x, moved.from.y - line.from.y)
  is_level = (line.to.y - line.from.y).abs() <= (line.to.x - line.from.x).abs()
  moved.to.x - line.to.x == x
    and moved.to.y - line.to.y == y
    and (if is_level { x == 0 and y.abs() == 1 } else { y == 0 and x.abs() == 1 })
    and (twice_area(line, moved.from) > 0) == (shift == :deeper)
}

// A shift is too short to carry a line past the center of a disc that it spared.
pub proof fn shift_keeps_side(line: Slice, moved: Slice, shift: Shift, disc: Disc) {
  require is_shifted(line, moved, shift), line.spares(disc)
  claim moved.side(disc.center) > 0

  // The center is to the moved line as a point 1 mm from it, within the disc, is to the first.
  blade_misses_all_of(line, disc, line.from.x - moved.from.x, line.from.y - moved.from.y, 1)
}

// A shift doesn't turn a line, so the opposite one goes back along the same axis.
pub proof fn shift_has_opposite(line: Slice, moved: Slice, shift: Shift, opposite: Shift) {
  claim if line.from != line.to and shift != opposite and is_shifted(line, moved, shift) {
    is_shifted(moved, line, opposite)
  }
}

// This is positive for a point on the side that's kept, and zero for one on the line.
pub fn Slice.side(self, point: Point) -> Int {
  claim result == twice_area(self, point)

  (@to.x - @from.x) * (point.y - @from.y) - (@to.y - @from.y) * (point.x - @from.x)
}

// Whether the whole disc is on the side that's kept. One that's just grazed isn't spared.
pub fn Slice.spares(self, disc: Disc) -> Bool {
  claim result == (twice_area(self, disc.center) > 0 and not touches(self, disc))

  (dx, dy) = (@to.x - @from.x, @to.y - @from.y)
  side = @side(disc.center)
  side > 0 and side * side > disc.radius * disc.radius * (dx * dx + dy * dy)
}

// Whether the line comes within the disc's radius of its center, whichever way it was drawn. Claims
// judge `spares` and `side` by this, so it calls neither.
pub spec fn touches(line: Slice, disc: Disc) -> Bool {
  opaque

  claim if twice_area(line, disc.center) == 0 { result }

  (dx, dy) = (line.to.x - line.from.x, line.to.y - line.from.y)
  area = twice_area(line, disc.center)
  area * area <= disc.radius * disc.radius * (dx * dx + dy * dy)
}

// Whether the line runs between two points that aren't on it.
pub spec fn separates(line: Slice, one: Point, other: Point) -> Bool {
  (twice_area(line, one) > 0) != (twice_area(line, other) > 0)
}

// This is for the triangle that the point makes with the line's ends. It's negative on the right.
pub spec fn twice_area(line: Slice, point: Point) -> Int {
  opaque
  (line.to.x - line.from.x) * (point.y - line.from.y)
    - (line.to.y - line.from.y) * (point.x - line.from.x)
}

pub fn Slice.length(self) -> F64 { (@to.vector() - @from.vector()).length() }

pub fn Slice.distance_to(self, point: Point) -> F64 { F64(@side(point).abs()) / @length() }

// Returns what's kept of a polygon.
pub fn Slice.trim(self, corners: [Vector]) -> List<Vector> {
  along = @to.vector() - @from.vector()
  outward = Vector { x: along.y, y: -along.x }
  polygon.below(corners, outward, outward.dot(@from.vector()))
}

// No point of a spared disc, even on its rim, is on the blade's line or in the piece that falls
// away. The point is (x / scale, y / scale) from the disc's center, so it needn't be on the grid.
pub proof fn blade_misses_all_of(slice: Slice, disc: Disc, x: Int, y: Int, scale: Int) {
  require slice.spares(disc), scale > 0
  require x * x + y * y <= disc.radius * disc.radius * scale * scale

  spec dx = slice.to.x - slice.from.x
  spec dy = slice.to.y - slice.from.y
  spec across = (disc.center.x - slice.from.x) * scale + x
  spec up = (disc.center.y - slice.from.y) * scale + y
  claim dx * up - dy * across > 0

  spec side = slice.side(disc.center)
  spec offset = dx * y - dy * x
  cross_is_bounded(dx, dy, x, y, disc.radius * scale)
  margin_exceeds_offset(side, offset, disc.radius, dx * dx + dy * dy, scale)
}

// This is the Cauchy-Schwarz inequality.
proof fn cross_is_bounded(dx: Int, dy: Int, x: Int, y: Int, reach: Int) {
  require x * x + y * y <= reach * reach

  spec cross = dx * y - dy * x
  claim cross * cross <= reach * reach * (dx * dx + dy * dy)

  spec dot = dx * x + dy * y
  square_is_not_negative(dot)

  // By Lagrange's identity, the two squares add up to the product of the squared lengths.
  prove cross * cross + dot * dot == (x * x + y * y) * (dx * dx + dy * dy)
}

proof fn square_is_not_negative(n: Int) { claim n * n >= 0 }

proof fn margin_exceeds_offset(side: Int, offset: Int, radius: Int, squared: Int, scale: Int) {
  require side > 0, scale > 0, side * side > radius * radius * squared
  require offset * offset <= (radius * scale) * (radius * scale) * squared
  claim side * scale + offset > 0

  prove (side * scale) * (side * scale) > offset * offset
}

// A slice that spares both ends of a stem misses all of it, taking it to be as thick as its tip.
// The point is (x / scale, y / scale) from the one that divides the stem in the ratio `before` to
// `after`.
pub proof fn blade_misses_between(
  slice: Slice,
  base: Disc,
  tip: Disc,
  before: Int,
  after: Int,
  x: Int,
  y: Int,
) {
  require slice.spares(base), slice.spares(tip), before > 0, after > 0

  spec scale = before + after

  require x * x + y * y <= base.radius * base.radius * scale * scale
  require x * x + y * y <= tip.radius * tip.radius * scale * scale

  spec across = (base.center.x - slice.from.x) * after + (tip.center.x - slice.from.x) * before + x
  spec up = (base.center.y - slice.from.y) * after + (tip.center.y - slice.from.y) * before + y
  claim (slice.to.x - slice.from.x) * up - (slice.to.y - slice.from.y) * across > 0

  blade_misses_all_of(slice, base, x, y, scale)
  blade_misses_all_of(slice, tip, x, y, scale)
  spec offset = (slice.to.x - slice.from.x) * y - (slice.to.y - slice.from.y) * x
  mean_keeps_margin(slice.side(base.center), slice.side(tip.center), offset, before, after)
}

proof fn mean_keeps_margin(base: Int, tip: Int, offset: Int, before: Int, after: Int) {
  require before > 0, after > 0
  require base * (before + after) + offset > 0, tip * (before + after) + offset > 0
  claim base * after + tip * before + offset > 0
}

// A line that's said to touch a disc really does: the point of it that's nearest to the center is
// in the disc. That point is (x / scale, y / scale) from the center.
pub proof fn blade_meets_part_of(line: Slice, disc: Disc) {
  require touches(line, disc), line.from != line.to

  spec dx = line.to.x - line.from.x
  spec dy = line.to.y - line.from.y
  spec scale = dx * dx + dy * dy
  spec x = twice_area(line, disc.center) * dy
  spec y = -twice_area(line, disc.center) * dx
  claim scale > 0 and x * x + y * y <= disc.radius * disc.radius * scale * scale

  spec across = (disc.center.x - line.from.x) * scale + x
  spec up = (disc.center.y - line.from.y) * scale + y
  claim dx * up - dy * across == 0

  square_is_not_negative(dx)
  square_is_not_negative(dy)

  // So the first claim is the test in `touches`, with both sides multiplied by the scale.
  spec area = twice_area(line, disc.center)
  prove x * x + y * y == area * area * scale
}
