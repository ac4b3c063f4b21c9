import ./block { rectangle }
import ./slice { Disc, Point }

// The fruit reaches from y = 10 to y = 30, and the stem ends at y = 44.
fn fresh(cuts: Size = 3) -> Carving {
  cherry = Cherry { center: Point(0, 20), tip: Point(0, 42) }
  stone = Trinket { material: :stone, disc: Disc { center: Point(35, -35), radius: 8 } }
  Carving(Block { corners: rectangle(100.0, 100.0), cherry, trinkets: [stone] }, cuts)
}

fn across(y: i8) -> Slice { Slice(-90, y, 90, y) }

test "a slice spends one cut, and keeps the cherry's side whichever way it's drawn" {
  var carving = fresh()
  carving.cut(each(across(-10), across(-10).reversed()))
  expect carving.cuts_left == 2 and carving.percent_kept() == 60
}

test "a slice may come close to the fruit or the stem, but can't graze them" {
  expect fresh().refusal(across(each(10, 20, 35, 44))) == :touches_cherry
  expect fresh().refusal(across(each(9, 45))) is none
}

test "a stroke that takes no ice is refused" {
  expect fresh().refusal(each(across(50), across(70), Slice(30, 0, 30, 0))) == :misses
  var carving = fresh()
  carving.cut(Slice(-50, 7, 13, -50))
  expect carving.refusal(Slice(-50, 7, 13, -50)) == :misses
}

test "a stone can be sliced away whole, and is then no longer in the way" {
  var carving = fresh()
  expect carving.refusal(Slice(35, 0, 35, 10)) == :hits(:stone)
  carving.cut(across(-20))
  expect carving.trinkets().is_empty() and carving.refusal(Slice(35, 0, 35, 10)) is none
}

test "undo brings back the ice and the cut, but no more" {
  var carving = fresh(cuts: 1)
  carving.cut(across(0))
  expect carving.cut(across(5)) fails Refusal.no_cuts_left
  carving.undo()
  carving.undo()
  expect carving == fresh(cuts: 1)
}

test "whatever is tried, every edge of the ice stays clear of the cherry" (
  strokes: List<(i8, i8, i8, i8)>,
) {
  var carving = fresh(cuts: 12)
  for (x1, y1, x2, y2) in strokes {
    carving.cut(Slice(x1, y1, x2, y2)) catch _ { continue }
  }

  outline = carving.outline()
  expect outline.size >= 3
  for i, corner in outline {
    edge = outline[(i + 1) % outline.size] - corner
    for (y, radius) in [(20.0, 10.0), (36.0, 2.0), (42.0, 2.0)] {
      expect edge.cross(Vector { y } - corner) > radius * edge.length() - 1e-9
    }
  }
}
