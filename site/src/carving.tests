import ./block { rectangle }
import ./slice { Disc, Point }

// The fruit reaches from y = 10 to y = 30, and the stem ends at y = 44.
fn fresh(cuts: Size = 3) -> Carving {
  cherry = Cherry { center: Point(0, 20), tip: Point(0, 42) }
  stone = Trinket { material: :stone, disc: Disc { center: Point(35, -35), radius: 8 } }
  Carving(Block { corners: rectangle(100.0, 100.0), cherry, trinkets: [stone] }, cuts)
}

fn across(y: i8) -> Slice { Slice(-90, y, 90, y) }

test "a slice spends one cut, and keeps the cherry's side whichever way it's drawn" {
  var carving = fresh()
  carving.cut(each(across(-10), across(-10).reversed()))
  expect carving.cuts_left == 2 and carving.percent_kept() == 60
}

test "a slice may come close to the fruit or the stem, but can't graze them" {
  expect fresh().refusal(across(each(10, 20, 35, 44))) == :touches_cherry
  expect fresh().refusal(across(each(9, 45))) is none
}

test "a stroke that takes no ice is refused" {
  expect fresh().refusal(each(across(50), across(70), Slice(30, 0, 30, 0))) == :misses
  var carving = fresh()
  carving.cut(Slice(-50, 7, 13, -50))
  expect carving.refusal(Slice(-50, 7, 13, -50)) == :misses
}

test "a stone can be sliced away whole, and is then no longer in the way" {
  var carving = fresh()
  expect carving.refusal(Slice(35, 0, 35, 10)) == :hits(:stone)
  carving.cut(across(-20))
  expect carving.trinkets().is_empty() and carving.refusal(Slice(35, 0, 35, 10)) is none
}

// The trinket reaches from y = -43 to y = -27. The slanted line is 3x − 4y = 205, which is just
// 8 mm from its center, and the next is 0.2 mm further off.
test "a slice may pass close to a stone or a cork, on either side, but can't graze it" {
  material = each(Material.stone, Material.cork)
  block = Block { ..fresh().block, trinkets: [Trinket(material, Point(35, -35), 8)] }
  for grazing in [across(-27), across(-43), Slice(-1, -52, 39, -22)] {
    expect Carving(block, 1).refusal(grazing) == :hits(material)
    expect Carving(block, 1).refusal(grazing.reversed()) == :hits(material)
  }

  for (close, left) in [(across(-26), 0), (across(-44), 1), (Slice(0, -51, 40, -21), 0)] {
    var carving = Carving(block, 1)
    carving.cut(close)
    expect carving.trinkets().size == left
  }
}

// The first line takes a corner of 1 × 1.9 / 2, and the second one of 1 × 2.1 / 2.
test "a slice has to take a square millimeter" {
  expect fresh().refusal(Slice(49, 50, 59, 31)) == :misses
  expect fresh().refusal(Slice(49, 50, 59, 29)) is none
}

test "undo brings back the ice and the cut, but no more" {
  var carving = fresh(cuts: 1)
  carving.cut(across(0))
  expect carving.cut(across(5)) fails Refusal.no_cuts_left
  carving.undo()
  carving.undo()
  expect carving == fresh(cuts: 1)
}

test "whatever is tried, every edge of the ice stays clear of the cherry" (
  strokes: List<(i8, i8, i8, i8)>,
) {
  var carving = fresh(cuts: 12)
  for (x1, y1, x2, y2) in strokes {
    carving.cut(Slice(x1, y1, x2, y2)) catch _ { continue }
  }

  outline = carving.outline()
  expect outline.size >= 3
  for i, corner in outline {
    edge = outline[(i + 1) % outline.size] - corner
    for (y, radius) in [(20.0, 10.0), (36.0, 2.0), (42.0, 2.0)] {
      expect edge.cross(Vector { y } - corner) > radius * edge.length() - 1e-9
    }
  }
}
