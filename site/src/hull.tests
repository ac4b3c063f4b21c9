import ./block { Block, Trinket }
import ./samples { ballasted, slab }
import ./slice { Point, Slice }

// The ice weighs 200 × 100 × 0.917 = 18340, and the cherry adds 314.16 × 0.143 = 44.92.
test "a slab sinks as deep as Archimedes says, and less in saltier brine" {
  (tub, draft) =
    each((Tub.mild, 83.568), (Tub.salty, 76.604), (Tub.bitter, 68.092), (Tub.fierce, 59.306))
  hull = Hull(slab(200.0, 100.0), tub)
  expect hull.weight.is_near(18384.92, 0.01)
  expect hull.afloat(0.0).height.is_near(50.0 - draft, 0.001)
}

// The metacenter is 200² / (12 × 76.604) + 76.604 / 2 - 50 = 31.816 above the center of mass.
test "a tilted slab is pushed back as hard as its metacentric height says" {
  hull = Hull(slab(200.0, 100.0), :salty)
  expect hull.lift(hull.afloat(1.0)).arm.is_near(-31.816 * 0.017452, 0.001)
}

// The stone adds 1134.11 × 1.783 = 2022.13, at 30 below the middle.
test "a stone lowers the center of mass, and can sink the block" {
  hull = Hull(ballasted(100.0), :salty)
  expect hull.center.y.is_near(-30.0 * 2022.13 / 11237.05, 0.001)
  expect hull.can_float() and not Hull(ballasted(100.0), :mild).can_float()
}

// The slab's cherry is at (0, 20).
fn corked() -> Carving {
  trinkets: List<Trinket> = [
    Trinket(:cork, Point(60, 25), 20), Trinket(:stone, Point(-80, -30), 10),
  ]
  Carving(Block { ..slab(200.0, 100.0, rise: 20).block, trinkets }, 8)
}

// The cork takes away 1256.64 × 0.677 = 850.74, and the stone adds 314.16 × 1.783 = 560.15.
test "a cork lightens the block, and pushes its center of mass away" {
  hull = Hull(corked(), :salty)
  expect hull.weight.is_near(18094.33, 0.01)
  expect hull.center.x.is_near((-850.74 * 60.0 - 560.15 * 80.0) / 18094.33, 0.001)
  expect hull.center.y.is_near((44.92 * 20.0 - 850.74 * 25.0 - 560.15 * 30.0) / 18094.33, 0.001)
}

// Without the stone's end, 160 × 100 of ice weighs 14672, around x = 20. Without the cork's, 130 ×
// 100 weighs 11921, around x = -35.
test "a stone or a cork that's been sliced off weighs nothing" {
  (x, weight, moment) = each(
    (-60, 13866.18, 14672.0 * 20.0 - 850.74 * 60.0),
    (30, 12526.07, -11921.0 * 35.0 - 560.15 * 80.0),
  )
  var carving = corked()
  carving.cut(Slice(x, -90, x, 90))
  hull = Hull(carving, :salty)
  expect hull.weight.is_near(weight, 0.01) and hull.center.x.is_near(moment / weight, 0.001)
}
