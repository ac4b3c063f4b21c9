import ./block { rectangle }
import ./slice { Disc, Point }

// The fruit reaches from y = 10 to y = 30, and the stem ends at y = 44.
fn fresh(cuts: Size = 3) -> Carving {
  cherry = Cherry { center: Point(0, 20), tip: Point(0, 42) }
  stone = Trinket { material: :stone, disc: Disc { center: Point(35, -35), radius: 8 } }
  Carving(Block { corners: rectangle(100.0, 100.0), cherry, trinkets: [stone] }, cuts)
}

fn across(y: i8) -> Slice { Slice(-90, y, 90, y) }

test "a slice spends one cut, and keeps the cherry's side whichever way it's drawn" {
  var carving = fresh()
  carving.cut(each(across(-10), across(-10).reversed()))
  expect carving.cuts_left == 2 and carving.percent_kept() == 60
}

test "a slice may come close to the fruit or the stem, but can't graze them" {
  expect fresh().refusal(across(each(10, 20, 35, 44))) == :touches_cherry
  expect fresh().refusal(across(each(9, 45))) is none
}

test "a stroke that takes no ice is refused" {
  expect fresh().refusal(each(across(50), across(70), Slice(30, 0, 30, 0))) == :misses
  var carving = fresh()
  carving.cut(Slice(-50, 7, 13, -50))
  expect carving.refusal(Slice(-50, 7, 13, -50)) == :misses
}

test "a stone can be sliced away whole, and is then no longer in the way" {
  var carving = fresh()
  expect carving.refusal(Slice(35, 0, 35, 10)) == :hits(:stone)
  carving.cut(across(-20))
  expect carving.trinkets().is_empty() and carving.refusal(Slice(35, 0, 35, 10)) is none
}

// The trinket reaches from y = -43 to y = -27. The slanted line is 3x − 4y = 205, which is just
// 8 mm from its center, and the next is 0.2 mm further off.
test "a slice may pass close to a stone or a cork, on either side, but can't graze it" {
  material = each(Material.stone, Material.cork)
  block = Block { ..fresh().block, trinkets: [Trinket(material, Point(35, -35), 8)] }
  for grazing in [across(-27), across(-43), Slice(-1, -52, 39, -22)] {
    expect Carving(block, 1).refusal(grazing) == :hits(material)
    expect Carving(block, 1).refusal(grazing.reversed()) == :hits(material)
  }

  for (close, left) in [(across(-26), 0), (across(-44), 1), (Slice(0, -51, 40, -21), 0)] {
    var carving = Carving(block, 1)
    carving.cut(close)
    expect carving.trinkets().size == left
  }
}

// The first line takes a corner of 1 × 1.9 / 2, and the second one of 1 × 2.1 / 2.
test "a slice has to take a square millimeter" {
  expect fresh().refusal(Slice(49, 50, 59, 31)) == :misses
  expect fresh().refusal(Slice(49, 50, 59, 29)) is none
}

test "undo brings back the ice and the cut, but no more" {
  var carving = fresh(cuts: 1)
  carving.cut(across(0))
  expect carving.cut(across(5)) fails Refusal.no_cuts_left
  carving.undo()
  carving.undo()
  expect carving == fresh(cuts: 1)
}

test "whatever is tried, every edge of the ice stays clear of the cherry" (
  strokes: List<(i8, i8, i8, i8)>,
) {
  var carving = fresh(cuts: 12)
  for (x1, y1, x2, y2) in strokes {
    carving.cut(Slice(x1, y1, x2, y2)) catch _ { continue }
  }

  outline = carving.outline()
  expect outline.size >= 3
  for i, corner in outline {
    edge = outline[(i + 1) % outline.size] - corner
    for (y, radius) in [(20.0, 10.0), (36.0, 2.0), (42.0, 2.0)] {
      expect edge.cross(Vector { y } - corner) > radius * edge.length() - 1e-9
    }
  }
}

fn sliced(strokes: [Slice]) -> Carving {
  var carving = fresh(cuts: strokes.size)
  for stroke in strokes { carving.cut(stroke) }

  carving
}

// The last four are at 45°, and just to either side of it.
test "a shift goes up or down within 45° of level, and otherwise sideways, from either end" {
  (stroke, deeper) = each(
    (across(-10), across(-9)),
    (across(48), across(47)),
    (Slice(-30, 0, -30, 20), Slice(-29, 0, -29, 20)),
    (Slice(20, 50, 50, 0), Slice(19, 50, 49, 0)),
    (Slice(-50, 20, -20, 50), Slice(-50, 19, -20, 49)),
    (Slice(-50, 20, -21, 50), Slice(-49, 20, -20, 50)),
    (Slice(-50, -20, -20, -50), Slice(-50, -19, -20, -49)),
    (Slice(-50, -21, -20, -50), Slice(-50, -20, -20, -49)),
  )
  var carving = sliced([each(stroke, stroke.reversed())])
  carving.shift(0, :deeper)
  expect carving == sliced([deeper]) and carving.cuts_left == 0
  carving.shift(0, :shallower)
  expect carving == sliced([stroke])
}

test "a shift stops short of the fruit, the stem, a stone and the edge of the ice" {
  (y, shift, reason) = each(
    (9, Shift.deeper, Refusal.touches_cherry),
    (45, Shift.deeper, Refusal.touches_cherry),
    (-44, Shift.deeper, Refusal.hits(:stone)),
    (-26, Shift.shallower, Refusal.hits(:stone)),
    (49, Shift.shallower, Refusal.misses),
  )
  var carving = sliced([Slice(-90, y, 90, y)])
  expect carving.shift(0, shift) fails Obstacle.spoils(0, reason)
  expect carving == sliced([Slice(-90, y, 90, y)])
}

test "a shift can't leave a later slice with nothing to take, but may pass an earlier one's face" {
  var carving = sliced([across(-12), across(-10)])
  carving.shift(0, :deeper)
  expect carving.shift(0, :deeper) fails Obstacle.spoils(1, :misses)
  expect carving.shift(1, :shallower) fails Obstacle.spoils(1, :misses)
  expect carving == sliced([across(-11), across(-10)])

  // The second slice comes to take all that the first did.
  carving = sliced([Slice(-50, 40, -40, 50), Slice(-45, 0, -45, 10)])
  for _ in 0..10 { carving.shift(1, :deeper) }

  expect carving.percent_kept() == 85 and carving.slices.size == 2
}

test "a stone is in a shift's way unless an earlier slice took it off" {
  (off, beside) = (across(-20), Slice(44, 0, 44, 10))
  var carving = sliced([off, beside])
  carving.shift(1, :deeper)
  expect carving == sliced([off, Slice(43, 0, 43, 10)])
  carving = sliced([beside, off])
  expect carving.shift(0, :deeper) fails Obstacle.spoils(0, :hits(:stone))
}

test "a shift needs a slice, and ends that stay on the grid" {
  var carving = sliced([Slice(-2000, -1940, 1940, 2000)])
  expect carving.shift(each(-1, 1), :deeper) fails Obstacle.no_slice
  expect carving.shift(0, :shallower) fails Obstacle.off_grid
  carving.shift(0, :deeper)
  carving.shift(0, :shallower)
}

test "a deeper slice never gives ice back, and the opposite shift restores the very outline" (
  strokes: List<(i8, i8, i8, i8)>,
  shifts: List<(u8, Shift)>,
) {
  var carving = fresh(cuts: 4)
  carving.cut(Slice(-50, 7, 13, -50))
  for (x1, y1, x2, y2) in strokes {
    carving.cut(Slice(x1, y1, x2, y2)) catch _ { continue }
  }

  for (number, shift) in shifts {
    (before, picked) = (copy carving, number % carving.slices.size)
    carving.shift(picked, shift) catch _ { continue }
    gain = polygon.measure(carving.outline()).area - polygon.measure(before.outline()).area
    expect if shift == :deeper { gain < 1e-9 } else { gain > -1e-9 }
    var back = copy carving
    back.shift(picked, if shift == :deeper { :shallower } else { :deeper })
    expect back == before and back.outline() == before.outline()
  }
}
